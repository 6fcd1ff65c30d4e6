// The start of a run: the first pass over the tree, and what it has to tell of the earlier runs.
part of monitor

// Takes the inventory that later changes are measured against. A run that resumes also has a line
// for each difference from what the earlier runs told.
pub fn Monitor.start(top: Path, settings: Settings) -> Monitor {
  // The state is only saved over once it has been read, or found to be empty.
  claim before Stream.catch_up(_, _) { settings.state is none or Journal.load returned _ }

  // Otherwise a tree that has only just been made would look as if it were being moved.
  if settings.watches > 0 { _ = tasks.sleep(disk.tick) }
  now = Clock.monotonic()
  identity = disk.identify(top)
  var left_out = LeftOut { names: settings.skip }
  if disk.identify_log() is some(log) { left_out.identities.push(log) }
  var watches = Watches.open(settings.watches)
  var journal: Journal? = none, past: Past? = none, resumed: Bool? = none
  if settings.state is some(path) {
    var opened = Journal.open(path, top)
    left_out.identities.push(opened.identity())
    past = opened.load(identity)
    resumed = past is not none
    journal = opened
  }

  Survey { known, statuses, scores, folder_count, entry_count, changes, problems } =
    take_inventory(top, identity, past, left_out, settings, edit watches)

  // The first folders to be scanned get the watches that the pins have left.
  var schedule = Schedule()
  ranked = scores.highest_first(known.folders.keys().filter(id => not watches.has(id)))
  for at, id in ranked {
    invariant every other: FolderId { schedule.is_polled(other) == ranked[..at].has(other) }

    schedule.poll(id)
  }

  var monitor = Monitor {
    top,
    left_out,
    settings,
    tree: known,
    statuses,
    schedule,
    pacer: Pacer(settings.polls, now),
    scores,
    watches,
    hints: Hints(settings.settle),
    stream: Stream(settings.settle, journal),
    next_slice_at: now,
    next_audit_at: now + audit_period,
    next_report_at: now,
  }

  monitor.stream.add(:ready(Inventory { folders: folder_count, entries: entry_count, resumed }))
  monitor.stream.add_changes(changes)
  for (id, findings) in problems { monitor.note_problem(id, findings) }
  monitor.give_early_watches_by_score(ranked)
  for id in reverse ranked { monitor.queue_for_early_watch(id) }
  monitor.stream.catch_up(monitor.tree)
  monitor
}

// What the inventory has found. The counts are of what it saw, so they leave out what's only
// remembered of an unreadable folder.
type Survey {
  known: Tree,
  scores: Scores,
  statuses: Map<FolderId, Status> = Map(),
  folder_count: Int = 1,
  entry_count: Int = 0,
  changes: List<Change> = [],  // all that's still to be told, in order
  problems: List<(FolderId, Findings)> = [],
}

fn take_inventory(
  top: Path,
  identity: Identity,
  take past: Past?,
  left_out: LeftOut,
  settings: Settings,
  edit watches: Watches,
) -> Survey {
  proved require every id: FolderId { not watches.has(id) }

  claim every id: FolderId { not watches.has(id) or result.known.folders.has(id) }
  claim watches.allowance == old watches.allowance

  is_resumed = past is not none
  Past { known, untold } = (past else Past { known: Tree(identity), untold: [] })
  var survey = Survey { known, changes: untold, scores: Scores(settings.half_life) }
  var waiting: List<FolderId> = [tree.top]
  since = Clock.now() - settings.settle  // A disk's clock may be a tick behind.
  while waiting.pop() is some(id) {
    invariant every other: FolderId { not watches.has(other) or survey.known.folders.has(other) }

    // A pinned folder is watched from here on, so it needs no scan out of the allowance.
    is_pinned = is_under_pin(survey.known.folders[id], settings, survey.scores)
    if is_pinned {
      answer = ask_for_watch(edit watches, top, survey.known, id)
      if answer.is_granted and answer.is_in_doubt(top, survey.known, settings.settle) {
        watches.remove(id)
      }
    }

    began = Clock.monotonic()
    look = disk.survey(top, survey.known, id, left_out, since)
    is_whole = look is :found(Findings { problem: none, .. })
    if not is_whole { watches.remove(id) }
    findings = match take look {
      :found(found) => found
      :gone => Findings {}  // It's dealt with at its turn.
    }

    survey.statuses[id] = Status { known_until: began, scan_time: Clock.monotonic() - began }
    survey.scores.add(id, last_written(findings.sightings), is_pinned)
    if is_whole { survey.scores.mark_scanned(id) }
    if watches.has(id) { survey.scores.mark_watched(id) }
    survey.folder_count += findings.sightings.count(seen => seen.stamp?.kind == :folder)
    survey.entry_count += findings.sightings.count(seen => seen.stamp is not none)
    survey.known.learn_devices(id, findings.sightings)
    outcome = survey.known.observe(id, findings.sightings)

    // None of these has been scanned yet, so this only shows the prover that none keeps a watch.
    for at, folder in outcome.dropped {
      invariant every other: FolderId {
        not watches.has(other)
          or survey.known.folders.has(other)
          or outcome.dropped[at..].has(other)
      }

      watches.remove(folder)
    }

    if is_resumed { survey.changes.extend(outcome.changes) }
    waiting.extend(survey.known.folders[id].subfolders())
    if findings.problem is not none { survey.problems.push((id, findings)) }
  }

  survey
}

// When the newest of these files was written, which is the best guess at a folder's activity before
// any has been seen. A date in the future counts as now.
fn last_written(sightings: [Sighting]) -> MonotonicTime {
  times = sightings.filter_map(seen => {
    if seen.stamp?.version is some(:of_file(_, modified, _)) { modified } else { none }
  })

  newest = times.max() else return MonotonicTime.distant_past()
  Clock.monotonic() - max(Clock.now() - newest.moment(), 0s)
}
