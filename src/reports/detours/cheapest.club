host a
host b speed 400%
host c speed 200%
host d
link a c bandwidth 1MB/s
outage a b from 22s to 1h
job j home a memory 500MB
  compute 200s
end
recall j at 20s
