// What a drill shows: the answer to a call, the board, the shouts and the score.
part of drill

// The call that was just marked, until the auction goes on.
pub fn Drill.just_marked(self) -> read Mark? {
  claim if @stage is :marked { result == @marks[@marks.size - 1] } else { result is none }

  if @stage is :marked { @marks.last() } else { none }
}

pub fn Drill.has_just_slipped(self) -> Bool {
  claim result == (@marks.last() is some(mark) and not is_right(mark))

  @marks.last()?.is_slip() else false
}

// A correction waits for the trainee. Without prompts there's none, and the auction moves on.
pub fn Drill.is_correcting(self) -> Bool {
  claim result == (@has_prompts and @stage is :marked and not is_right(@marks[@marks.size - 1]))

  @has_prompts and @stage is :marked and @has_just_slipped()
}

// A slip has just been marked, and only the board is there to put the trainee right.
pub fn Drill.has_uncorrected_slip(self) -> Bool {
  claim result == (not @has_prompts and @stage is :marked and not is_right(@marks[@marks.size - 1]))

  not @has_prompts and @stage is :marked and @has_just_slipped()
}

// The position that the trainee is shown, if any. After a slip it stays up for the whole of the
// next burst, so that hurrying past the correction can't cost them a second one. That goes for an
// auction without prompts too, where nothing else would put them right.
pub fn Drill.board(self) -> Position? {
  claim if @marks.last() is some(mark) and not is_right(mark) { result == mark.burst.end }
  claim if @stage is :marked and result is some(shown) {
    shown == @marks[@marks.size - 1].burst.end
  }

  // Otherwise it's kept up for a learner, and for nobody else once the shouting has begun. Without
  // prompts it doesn't come back between bursts, unless there's a break.
  spec is_given = @has_prompts or @is_starting_afresh
  spec has_begun = @stage is :calling or (@stage is :listening(heard) and heard > 0)
  claim (result is none)
    == ((has_begun or not is_given) and @pace != :learner and not @has_just_slipped())

  // It's just where the burst that's to be called starts from, so it can't mislead.
  claim if result is some(shown) and @marks.size < @auction.bursts.size {
    shown == @auction.bursts[@marks.size].start
  }

  is_from_memory = @pace != :learner and not @has_just_slipped()
  is_blank = if @has_prompts {
    @is_in_burst() and @stage != :listening(0)
  } else {
    not @is_starting_afresh
  }

  if is_from_memory and is_blank { return none }
  @marks.last()?.burst.end else @auction.opening
}

// The shouts of this burst that have been let out so far, or all those of the one just marked.
pub fn Drill.heard(self) -> List<Line> {
  claim if @stage is :listening(heard) {
    result.size == heard and result.is_prefix_of(@auction.bursts[@marks.size].lines)
  }

  claim if @stage is :calling { result == @auction.bursts[@marks.size].lines }
  claim if @stage is :marked { result == @auction.bursts[@marks.size - 1].lines }
  claim if @stage is :briefing | :sold { result.is_empty() }

  match @stage {
    :briefing | :sold => []
    :listening(heard) => @auction.bursts[@marks.size].lines[..heard].list()
    :calling => @auction.bursts[@marks.size].lines
    :marked => @marks[@marks.size - 1].burst.lines
  }
}

// The shouts that are up on the lawn. A learner's stay up until they've called, and anyone else's
// are gone when the next comes.
pub fn Drill.in_the_air(self) -> List<Line> {
  claim match @stage {
    :listening(heard) if heard > 0 => result
      == @auction.bursts[@marks.size].lines[if @pace == :learner { 0 } else { heard - 1 }..heard]
    :calling if @pace == :learner => result == @auction.bursts[@marks.size].lines
    else => result.is_empty()
  }

  if @pace == :learner and @is_in_burst() { return @heard() }
  if @stage is :listening(_) and @heard().last() is some(line) { [line] } else { [] }
}

pub fn Drill.slips(self) -> Int {
  claim result == @marks.count(mark => not is_right(mark))

  @marks.count(Mark.is_slip)
}

pub fn Drill.clean_calls(self) -> Int {
  claim result == @marks.count(is_right)

  @marks.size - @slips()
}

pub fn Drill.slow_calls(self) -> Int { @marks.count(Mark.is_slow) }
