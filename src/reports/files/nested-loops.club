# Two copies of each name.
host a speed 50%
file a names ann
file a names bob

job copy home a start 1s
  print round $round of [$line]
  repeat 2
    read names
    compute 100ms
    repeat 2
      append out $line $round
    end
    print round $round of [$line]
  end
  read names
  print last [$line]
end
