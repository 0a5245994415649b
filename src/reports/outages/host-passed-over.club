host a speed 25%
host b
host c speed 400%
outage a c from 0s to 1h
job j home a
  compute 4s
end
