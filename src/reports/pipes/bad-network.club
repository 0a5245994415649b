host a speed 50%
host b speed 300%
network latency 5ms jitter 200ms loss 5% duplicates 20%
job reader home a
  compute 5s
  repeat 4
    write log $round
  end
  receive p
  print got $line
end
job writer home a start 20s
  send p hello
end
