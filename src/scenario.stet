// A night to simulate: a county, the truth about its paper, and what goes wrong when.
import ./central { Order }
import ./county { County, ScannerId }
import ./network { Conditions, LinkFault }
import ./scanner { Fault }

pub type Event = scanner_fault(ScannerId, Fault) | link_fault(ScannerId, LinkFault) | order(Order)

pub data Scripted { at: Duration, event: Event }

pub data Scenario {
  setup: County = County {},
  actual_sheets: List<u32> = [],  // for each batch of the intake record
  conditions: Conditions = Conditions {},
  script: List<Scripted> = [],  // in any order
}
