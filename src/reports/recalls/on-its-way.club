host a
host b speed 400%
job j home a memory 100MB
  compute 20s
  print done
end
recall j at 2500ms
