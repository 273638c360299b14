import ./remarks

test "the longest captions can be written, and fit across the poster" {
  for host in remarks.on_hosts {
    expect report_hand.width_of("The exclamation mark took seven days. {host}") < 1160.0
  }

  for remark in remarks.on_hosts[..] + remarks.excuses[..] + remarks.on_easy_letters[..] {
    expect aside_hand.width_of("He also spent seven nights on the road. {remark}") < 1160.0
  }
}
