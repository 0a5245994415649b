host a
host b speed 400%
host c speed 200%
link b c latency 10ms
reserve b from 3s to 1h
job j home a
  repeat 4
    compute 4s
    append f $round
  end
end
