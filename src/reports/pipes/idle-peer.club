# A report from b arrives at 753ms, as both readers are about to ask.
host a
host b speed 10%
job x home a
  compute 751ms
  print ready
  receive q
  compute 60s
end
job y home a start 751ms
  compute 2ms
  receive q
end
job feed home a start 1s
  send q one
  compute 100s
  send q two
end
