host a
host b speed 400%
host c speed 300%
outage a b from 3s to 30s
outage a c from 3s to 30s
job j home a
  repeat 12
    compute 1s
    write f $round
  end
end
