host a
host b speed 400%
host c speed 300%
outage a b from 3s to 1h
job j home a
  repeat 6
    compute 3s
    append f $round
  end
end
