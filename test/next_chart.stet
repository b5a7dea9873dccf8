// Checks that the chart which 1,000 ships need next doesn't wait for their later charts' folds.
import ./support/broker
import ./support/fleet
import ./support/outage

fn main() {
  broker.with_broker("4G", "data", () => {
    charts = fleet.names("c", 12)
    outage.publish_long_charts(charts, ["ADD b 51 1 - buoy"])
    outage.check_wreck_during("next", charts, 1s, count: 2)
  })

  broker.with_broker("4G", "data", () => {
    outage.check_wreck_before("next", fleet.names("c", 12), count: 0)
  })
}
