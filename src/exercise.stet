// One exercise: its people, its scenario and its clock. Nothing here uses a port.
import ./clock { Minute }
import ./scenario { Name, Scenario }

pub data Exercise { name: Name, instructor: Text, scenario: Scenario, now: Minute }
