// Short forms come only from columns of short forms.
part of choices

// In a campaign with no column of short forms, a wording fares just as it does in full.
pub proof fn only_short_columns_shorten(
  box: TextBox,
  part: Part,
  source: Str,
  columns: [Text],
  row: Row,
) {
  require every name in columns { not (name.starts_with("short ") and columns.has(name[6..])) }
  claim if Candidate.of(source, columns, row) returns candidate
      and try_candidate(box, part, candidate) returns attempt {
    not attempt.is_short and attempt.trial == box.try_draft(part, Draft.of(source, columns, row))
  }
}
