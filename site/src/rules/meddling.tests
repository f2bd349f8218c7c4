// The rules hold whatever a person does. audit.tests checks them at every tick.
import ./audit { Audit, Meddling }

test "whatever a person does, the rules hold and everyone is served" (meddlings: [Meddling; 6]) {
  set_time_limit(5m)
  var audit = Audit(9)
  audit.set_arrivals(3)
  for meddling in meddlings {
    audit.run_for(3)
    audit.meddle(meddling)
  }

  audit.serve_everyone(240)
}
