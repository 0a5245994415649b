host a
host b speed 400%
host c speed 200%
host d speed 50%
link a b bandwidth 1MB/s
link a c bandwidth 50MB/s
reserve b from 9s to 1h
job j home a memory 20MB
  compute 60s
end
recall j at 9625ms
