host a speed 50%
host b speed 300%
network latency 5ms jitter 20ms loss 10% duplicates 50%
job j home a
  repeat 3
    compute 3s
    write f head $round
    append f tail $round
    read f
    print $line
    read f
    print $line
  end
end
