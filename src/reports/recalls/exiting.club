host a
host b speed 400%
host c
outage a b from 4s to 1h
job j home a
  compute 9s
  repeat 164
    write f $round
  end
end
recall j at 3500ms
