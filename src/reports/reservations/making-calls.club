host a
host b speed 400%
reserve b from 11300ms to 1h
job j home a memory 300MB
  compute 18s
  repeat 100
    write f $round
  end
  compute 20s
  write f late
end
stop j at 13s
