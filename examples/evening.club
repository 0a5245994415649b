# An evening at the club: mismatched machines, a poor link to the cellar, and a pulled cable.
host abacus speed 50% memory 256MB
host bolt speed 300% memory 2GB
host cobble speed 100% memory 512MB
host cellar speed 200% memory 1GB

network latency 3ms jitter 4ms bandwidth 50MB/s loss 5% duplicates 3%
link abacus cellar latency 40ms bandwidth 10MB/s loss 20%
outage cobble bolt from 20s to 26s
outage cobble cellar from 20s to 26s

file abacus scenes.txt harbor
file abacus scenes.txt forest
file abacus scenes.txt attic

# Two ends of a pipe, which may run on different machines.
job render home abacus memory 60MB
  repeat 3
    read scenes.txt
    compute 15s
    send frames $line
  end
end

job encode home abacus memory 30MB
  repeat 3
    receive frames
    compute 4s
    append movie.txt frame $round: $line
  end
  print the movie is ready
end

# It computes for a while, and then does little but call home.
job census home abacus start 2s memory 20MB
  compute 20s
  repeat 3000
    write count.txt $round counted
  end
  read count.txt
  print $line
end

# It outgrows its home's memory.
job matrix home cobble memory 100MB
  repeat 4
    grow 200MB
    compute 10s
    print pass $round
  end
end

# Its owner stops it during the outage.
job runaway home cobble start 1s
  repeat 1000
    compute 6s
    append guesses.txt guess $round
  end
end
stop runaway at 22s

# Its owner has the fastest machine, and now has guests.
job thesis home bolt start 5s memory 300MB
  compute 40s
  print typeset
end
