host a
host b speed 400% memory 500MB
reserve b while busy
job guest home a memory 400MB
  compute 60s
end
job mine home b start 15s memory 400MB
  compute 8s
  print typeset
end
