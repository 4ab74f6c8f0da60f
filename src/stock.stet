// Where a batch's units are.
import sql { Row }

pub data Stock is Row {
  in_transit: Size = 0,
  awaiting_test: Size = 0,
  awaiting_installation: Size = 0,
  installed: Size = 0,
  rejected: Size = 0,  // at any stage, including units that never arrived
}
