host a
host b speed 400%
host c speed 200%
link a b bandwidth 1MB/s
job j home a memory 500MB
  compute 200s
end
recall j at 40s
