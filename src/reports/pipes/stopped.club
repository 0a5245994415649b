host a speed 50%
host b speed 300%
network latency 5ms jitter 50ms
job reader home a
  compute 2s
  repeat 2
    write log $round
  end
  receive p
  print got $line
end
job writer home a start 20s
  send p hello
end
stop reader at 15s
