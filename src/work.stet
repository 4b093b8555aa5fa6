// Every limit on how long planning takes. They count work and not time, so the same exercise always
// gets the same plan. A unit is roughly one drop that a draft tries or books.

// What one step of planning may still spend, over all of its drafts. The other fields say how a
// draft changes as its own work grows.
pub data Budget {
  left: Int,

  // The draft that spends the last of it leaves the rest of the day unplanned.
  cuts_draft_short: Bool = true,

  // It stops offering a waiting aircraft to the other fires, which can multiply the work by their
  // number.
  impatient_after: Int = 2_000_000,

  // It takes that shortcut and others too, which may cost some drops.
  rushes_after: Int? = none,
}

// A draft that takes more work than this is of a large day, which has time for few of them.
const large_draft = 5_000

// This takes about a tenth of a second, and other writes wait for it.
pub const for_tuning = Budget { left: 2_000_000, cuts_draft_short: false }

// For the fires that get what the urgent ones leave. A marked day's other searches have to find
// just what they would by themselves, so only this one can be made shorter.
pub const for_tuning_others = Budget { ..for_tuning, left: 500_000, rushes_after: 500_000 }

// This is on top of tuning's, so that tuning finds all that it would without turns.
pub const for_turns = Budget { left: 400_000, rushes_after: large_draft }

// For one draft, which adds flights to the end of a plan.
pub const for_extending = Budget { left: 400_000, rushes_after: large_draft }

// It takes this much only where most of a large day is gaps.
pub const for_filling_gaps = Budget { left: 300_000 }

pub fn Budget.spend(edit self, work: Int) { @left -= work }

pub fn Budget.is_spent(self) -> Bool { @left <= 0 }

// These three are asked by a draft that has done this much work so far.
pub fn Budget.stops_at(self, work: Int) -> Bool { @cuts_draft_short and work >= @left }

pub fn Budget.rushes_at(self, work: Int) -> Bool { @rushes_after is some(most) and work >= most }

pub fn Budget.is_patient_at(self, work: Int) -> Bool {
  work < @impatient_after and not @rushes_at(work)
}
