host a speed 50%
host b speed 300%
network latency 5ms
job reader home a
  compute 2s
  receive p
  print got $line
end
job writer home a start 20s
  send p hello
end
