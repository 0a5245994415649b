host a
host b speed 400%
outage a b from 26s to 40s
job j home a memory 500MB
  compute 200s
end
recall j at 20s
