// Scripts and pastes, which stop at the first line that's refused.
part of session

// Enters a line of a script or of a paste. Only an answer can follow a list of candidates there,
// since any other line was written as if the waiting one had been accepted.
pub fn Session.enter_scripted(edit self, typed: Str) {
  // Any error is a refusal of this line, which then changes nothing.
  claim @has_refused == (io.print_error called)
  claim if @has_refused {
    @sheet == old @sheet and @saved == old @saved and @has_quit == old @has_quit
  }

  if @is_left_unanswered(typed) { @drop_question() } else { @enter(typed) }
}

// Enters what the line editor has read, which is several lines after a paste.
pub fn Session.enter_lines(edit self, typed: Str) {
  // Once a paste has had an error, none of it is carried out, and nothing more is printed.
  spec is_paste = typed.trim_suffix("\n").has('\n')
  claim before Session.run(_, _) { not is_paste or io.print_error never called }
  claim before Session.choose(_, _) { not is_paste or io.print_error never called }
  claim before Console.print(_) { not is_paste or io.print_error never called }

  text = typed.trim_suffix("\n")
  if not text.has('\n') { return @enter(text) }

  lines = text.split('\n').list()
  for index, line in lines {
    is_any_left = @is_left_unanswered(line) or index + 1 < lines.size
    @enter_scripted(line)
    if @has_refused and is_any_left { @refuse(SessionError.paste_cut_short.message()) }
    if @has_refused or @has_quit { return }
  }
}

fn Session.is_left_unanswered(self, typed: Str) -> Bool {
  @question is not none and typed.trim().to_int() is none
}
