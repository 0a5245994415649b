host a
host b speed 400%
job j home a
  compute 10s
  append log done
end
recall j at 0s
