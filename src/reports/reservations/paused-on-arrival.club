host a
host b speed 400%
reserve a always
reserve b from 3s to 1h
job j home a memory 100MB
  compute 10s
end
