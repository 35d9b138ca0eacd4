// Each search follows an edit in two calls: `survey` before the document changes, and `follow`
// after.
//
// The calls are inlined, so that each role only pays for its own part. Without that, an edit under
// a typed query took a fifth longer.

part of search

// The latest search is for the bar's query. A remembered one is for a query that the reader may yet
// erase back to. It keeps only its focus, any waiting steps and any pass, so that an edit isn't
// counted once for every letter of the query.
pub type Role = latest | remembered

// What a search has to know of the text that an edit is about to remove.
pub type Survey { landmark: Landmark? = none, affected_matches: Int? = none }

pub spec fn Search.has_surveyed(self, survey: Survey, removed: Span, document: Document) -> Bool {
  @fits(document)
    and document.can_replace(removed)
    and @tally.is_ready_for(removed, survey.affected_matches, document, @pattern)
}

// Says that this is the same search as an earlier one, on the same match and in the same pass.
pub spec fn Search.shows_same_as(self, earlier: Search) -> Bool {
  @query == earlier.query
    and @pattern == earlier.pattern
    and @current() == earlier.current()
    and @pass() == earlier.pass()
}

// Says that an edit has left this the same search, with a pass that has ended or kept up.
pub spec fn Search.is_remembered_through(self, revision: Revision, earlier: Search) -> Bool {
  @query == earlier.query
    and @pattern == earlier.pattern
    and if revision.is_replacement {
      @pass() is none
    } else {
      stays_closed_through(revision.change, earlier.pass(), @pass())
    }
}

pub inline fn Search.survey(
  edit self,
  removed: Span,
  role: Role,
  document: Document,
  edit allowance: Int,
) -> Survey {
  proved require @fits(document) and document.can_replace(removed)
  claim @has_surveyed(result, removed, document)
  claim @shows_same_as(old self)

  // Only steps need a landmark or a lap, so most remembered searches have nothing to look at.
  has_stepped = @mode is :finding(selection) and selection.has_stepped
  if role == :remembered and not has_stepped { return Survey {} }
  landmark = if @mode is :finding(selection) {
    selection.landmark(removed, document, @pattern, edit allowance)
  } else {
    none
  }

  keeps_count = role == :latest and @tally.make_way(removed, document, @pattern, edit allowance)
  count = @look_around(removed, role, document, edit allowance)
  Survey { landmark, affected_matches: if keeps_count { count } else { none } }
}

// Keeps what's still known. A replacement ends a remembered query's pass, which would miss the
// matches that it makes.
pub inline fn Search.follow(
  edit self,
  revision: Revision,
  survey: Survey,
  role: Role,
  document: Document,
  edit allowance: Int,
) {
  proved require revision.results_in(document)
  proved require @has_surveyed(survey, revision.change.span, revision.original)
  claim @query == old @query and @pattern == old @pattern and @fits(document)
  claim if role == :remembered { @is_remembered_through(revision, old self) }
  claim if role == :latest {
    stays_on_match(revision.change, document, @options(), (old self).current(), @current())
      and stays_closed_through(revision.change, (old self).pass(), @pass())
      and (@pass() is none) == ((old self).pass() is none)
      and if has_just_closed((old self).pass(), revision.change.span) {
        @open_bytes(document) == (old self).open_bytes(revision.original)
      }
  }

  is_latest = role == :latest
  count = @look_around(revision.change.written(), role, document, edit allowance)
  match edit @mode {
    :finding(selection) if is_latest or selection.has_waiting_steps() =>
      selection.follow(revision, survey.landmark, document, @pattern, edit allowance)
    :replacing(pass) if is_latest or not revision.is_replacement =>
      pass.follow(revision, document, @pattern, edit allowance)
    else => @mode =
      :finding(Selection(@focus().after_edit(revision), none, document, @pattern, edit allowance))
  }

  if is_latest {
    @tally.follow(revision, survey.affected_matches, count, proof_only(document), @pattern)
  } else {
    @tally = Tally(@focus().place)
  }
}

// Looks for matches around the text that an edit removes, or the text that it writes. A lap is only
// kept if none touches either. Returns how many matches the edit affects there, or none if the
// allowance runs out or the search is a remembered one, which doesn't count.
inline fn Search.look_around(
  edit self,
  span: Span,
  role: Role,
  document: Document,
  edit allowance: Int,
) -> Int? {
  proved require document.has(span.start) and document.has(span.end) and span.start <= span.end
  claim is_true_count(document, @pattern, @pattern.affected_by(span, document), result)

  is_on_lap = @mode is :finding(selection) and selection.is_on_lap()
  if role == :remembered and not is_on_lap { return none }

  Span { start, end } = @pattern.affected_by(span, document)
  near = @pattern.first_touching(span.start, document)
  apart = match role {
    :latest => scan.count(document, @pattern, Span(start, near), edit allowance)
    :remembered => none
  }

  touching = scan.count(document, @pattern, Span(near, end), edit allowance)
  if touching != 0 and edit @mode is :finding(selection) { selection.forget_lap() }
  plus(try apart, try touching)
}

pub fn survey_remembered(
  edit searches: [Search],
  removed: Span,
  document: Document,
  edit allowance: Int,
) -> List<Survey> {
  proved require document.can_replace(removed)
    and every search in searches { search.fits(document) }
  claim result.size == searches.size
  claim every depth, search in searches {
    search.shows_same_as((old searches)[depth])
      and search.has_surveyed(result[depth], removed, document)
  }

  var surveys = List<Survey>()
  surveys.reserve(searches.size)
  for depth in 0..searches.size {
    surveys.push(searches[depth].survey(removed, :remembered, document, edit allowance))
  }

  surveys
}

pub fn follow_remembered(
  edit searches: [Search],
  revision: Revision,
  surveys: [Survey],
  document: Document,
  edit allowance: Int,
) {
  proved require revision.results_in(document) and surveys.size == searches.size
  proved require every depth, search in searches {
    search.has_surveyed(surveys[depth], revision.change.span, revision.original)
  }

  claim every depth, search in searches {
    search.is_remembered_through(revision, (old searches)[depth]) and search.fits(document)
  }

  for depth in 0..searches.size {
    searches[depth].follow(revision, surveys[depth], :remembered, document, edit allowance)
  }
}
