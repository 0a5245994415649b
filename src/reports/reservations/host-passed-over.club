host a
host b speed 400%
host c speed 200%
reserve b always
reserve c from 0s to 3s
reserve a from 1h to 2h
job j home a
  compute 10s
end
