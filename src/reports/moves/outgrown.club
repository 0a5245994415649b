host a memory 100MB
host b
job j home a memory 50MB
  compute 2s
  grow 150MB
  compute 20s
  print done
end
