host a
host b speed 400%
job stay home a
  compute 60s
end
job back home a
  compute 20s
end
recall back at 5s
