host a
host b speed 400%
host c speed 50%
host d speed 200%
host e
link a e bandwidth 1000MB/s
link b e bandwidth 1000MB/s
reserve e always
reserve b from 19s to 1h
outage a b from 21s to 1h
job j home a memory 500MB
  compute 200s
end
recall j at 20s
