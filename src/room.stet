// A laser room, as the safety officer's list describes it.

import ./chance { Chance }
import ./designs { Design, max_sensors }
import ./odds { Fault }

pub type Cost = Decimal(2)

pub data Sensor { name: Text, cost: Cost }
pub type Sensors = List<Sensor> where it.size <= max_sensors

// `faults` has each sensor's own fault and the shared ones, in the order of their lines.
// `installed` is today's wiring.
pub data Room { sensors: Sensors, faults: List<Fault>, limit: Chance, installed: Design? }

pub fn Room.shared_fault_count(self) -> Int { @faults.size - @sensors.size }
