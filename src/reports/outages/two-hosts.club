host a
host b speed 400%
outage a b from 3s to 30s
job j home a
  repeat 12
    compute 1s
    write f $round
  end
end
