# A job computes on a faster machine, and comes home to write its results.
host abacus speed 50%
host bolt speed 300%
network latency 15ms jitter 5ms loss 5%

job primes home abacus memory 40MB
  compute 30s
  repeat 1500
    write progress.txt page $round
  end
  print all pages written
end
