host a
host b speed 400%
reserve b from 11s to 12s
reserve b from 10s to 11s
reserve b from 11500ms to 12500ms
job j home a memory 300MB
  compute 40s
  print done
end
