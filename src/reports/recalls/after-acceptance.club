host a
host b speed 400%
job j home a
  compute 4s
end
recall j at 1003ms
