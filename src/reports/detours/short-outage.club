host a
host b speed 400%
host c speed 200%
link a c bandwidth 1MB/s
outage a b from 22s to 26s
job j home a memory 500MB
  compute 200s
end
recall j at 20s
