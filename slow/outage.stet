// This is test/next_chart.stet at full size, with every ship taking all 40 charts.
import ../test/support/broker
import ../test/support/fleet
import ../test/support/outage

fn main() {
  broker.with_broker("4G", "data", () => {
    charts = fleet.names("c", 40)
    outage.publish_long_charts(charts, ["ADD b 51 1 - buoy"])
    outage.check_wreck_during("next", charts, 3s, count: 40)
    outage.check_wreck_before("next", charts, count: 40)
  })
}
