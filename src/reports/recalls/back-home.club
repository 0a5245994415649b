host a
host b speed 400%
network latency 20ms
job j home a
  compute 4s
  repeat 500
    write count $round
  end
  compute 8s
  print done
end
recall j at 3500ms
