// A proof, which the program never runs. `Home.serve` claims what one call does, and this shows
// that those claims add up to rule 1 in NOTES.md, over any number of calls. It's an ordinary
// function because a claim can't make a call that changes a Home.
part of home

// A job appends `lines` to a file, and its calls arrive in any order, any number of times each. The
// file then holds just the lines that were performed, once and in order.
pub fn prove_appends_once_in_order(
  job: JobId,
  file: Text,
  lines: [Text],
  arrivals: [Size],
) -> Home {
  require arrivals.all(number => number < lines.size)
  claim result.next_call(job) is some(performed)
    and performed <= lines.size
    and lines_of(result.files, file) == lines[..performed]

  var home = Home.new(Map())
  home.add_deputy(job)
  for number in arrivals {
    invariant home.next_call(job) is some(performed)
      and performed <= lines.size
      and lines_of(home.files, file) == lines[..performed]

    _ = home.serve(Call { job, number, request: :append(file, lines[number]) }, 0)
  }

  home
}
