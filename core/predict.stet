// One forecast, from one history and one choice of settings.

import ./blend { Episode, Forecast }
import ./formula
import ./gaps { Views }
import ./grounds
import ./history { History }
import ./promises
import ./search { Refusal, Search }
import ./settings { Count, Settings }

pub type Outcome = forecast(Forecast) | declined(Refusal)

pub fn outcome(history: History, horizon: Count, settings: Settings) -> Outcome {
  claim promises.are_kept(result, history.series, horizon, settings)
  claim grounds.justify(result, history, horizon, settings)

  Settings { lead_up, max_episodes, level, context_weight, max_distance, cycle, max_gap } = settings
  views = Views.new(history, max_gap)
  nearest = {
    found = Search.new(views, horizon, lead_up, cycle)
    proof search.lists_every_episode(
      found, views, lead_up, horizon, cycle, context_weight, max_distance,
    )
    found.nearest(context_weight, max_episodes, max_distance)
  } catch refusal {
    return :declined(refusal)
  }

  prove grounds.are_rightful(nearest, history, horizon, settings)
  chosen = nearest.first_items(max_episodes)
  :forecast(blend.of(views, chosen, lead_up, horizon, level))
}

// Returns the `outcome` of each choice, and shares the work among neighbors that are alike.
pub fn outcomes(history: History, horizon: Count, choices: [Settings]) -> List<Outcome> {
  claim keep_the_rules(result, history, horizon, choices)

  var all = List<Outcome>()
  groups = choices.chunks_by(settings => (settings.lead_up, settings.cycle, settings.max_gap))
  for done, group in groups {
    invariant all.size <= choices.size
      and keep_the_rules(all, history, horizon, choices[..all.size])
    invariant identical(
      groups[done..],
      choices[all.size..].chunks_by(
        settings => (settings.lead_up, settings.cycle, settings.max_gap)
      ),
    )

    all.append(outcomes_of_one_search(history, horizon, group))
  }

  all
}

// These choices have the same lead-up, cycle and longest gap, so one search serves them all.
fn outcomes_of_one_search(history: History, horizon: Count, group: [Settings]) -> List<Outcome> {
  proved require group.size > 0 and every settings in group {
    settings.lead_up == group[0].lead_up
      and settings.cycle == group[0].cycle
      and settings.max_gap == group[0].max_gap
  }

  claim keep_the_rules(result, history, horizon, group)

  views = Views.new(history, group[0].max_gap)
  found = Search.new(views, horizon, group[0].lead_up, group[0].cycle) catch refusal {
    return List.filled(group.size, Outcome.declined(refusal))
  }

  var all = List<Outcome>()
  parts = group.chunks_by(settings => (settings.context_weight, settings.max_distance))
  for done, alike in parts {
    invariant all.size <= group.size and keep_the_rules(all, history, horizon, group[..all.size])
    invariant identical(
      parts[done..],
      group[all.size..].chunks_by(settings => (settings.context_weight, settings.max_distance)),
    )

    all.append(outcomes_from(found, views, horizon, alike))
  }

  all
}

// These choices differ only in `max_episodes` and `level`. Episodes are picked nearest first, so
// one list serves them all, and each takes as many from its front as it allows.
fn outcomes_from(found: Search, views: Views, horizon: Count, alike: [Settings]) -> List<Outcome> {
  spec history = views.observed

  proved require alike.size > 0 and every settings in alike {
    settings.lead_up == alike[0].lead_up
      and settings.cycle == alike[0].cycle
      and settings.max_gap == alike[0].max_gap
      and settings.context_weight == alike[0].context_weight
      and settings.max_distance == alike[0].max_distance
  }

  proved require views.bridge_up_to(alike[0].max_gap)
  proved require found.is_of(views, alike[0].lead_up, horizon, alike[0].cycle)
  proved require history.series.size >= grounds.needs(alike[0].lead_up, horizon, alike[0].cycle)
    and not grounds.has_recent_gaps(views.bridged().series, alike[0].lead_up)

  claim keep_the_rules(result, history, horizon, alike)

  widest = alike.max_by(settings => settings.max_episodes) else panic("a group has no choices")
  proof search.lists_every_episode(
    found, views, widest.lead_up, horizon, widest.cycle, widest.context_weight, widest.max_distance,
  )
  nearest = found.nearest(
    widest.context_weight, widest.max_episodes, widest.max_distance,
  ) catch refusal {
    prove every settings in alike {
      grounds.justify(:declined(refusal), history, horizon, settings)
    } by {
      formula.ignores_signs_of_zeros(
        (widest.context_weight, settings.context_weight),
        (widest.max_distance, settings.max_distance),
      )
    }

    return List.filled(alike.size, Outcome.declined(refusal))
  }

  alike.map(settings => {
    chosen = nearest.first_items(settings.max_episodes)
    forecast = blend.of(views, chosen, settings.lead_up, horizon, settings.level)
    proof formula.ignores_signs_of_zeros(
      (widest.context_weight, settings.context_weight),
      (widest.max_distance, settings.max_distance),
    )
    proof grounds.picks_are_rightful(
      nearest,
      found.candidates(widest.context_weight, widest.max_distance),
      widest.max_episodes,
      history,
      horizon,
      settings,
    )
    prove promises.are_kept(:forecast(forecast), history.series, horizon, settings)
    Outcome.forecast(forecast)
  })
}

// Each outcome keeps the same rules as one that's made alone.
pub spec fn keep_the_rules(
  all: [Outcome],
  history: History,
  horizon: Int,
  choices: [Settings],
) -> Bool {
  all.size == choices.size and every index, settings in choices {
    promises.are_kept(all[index], history.series, horizon, settings)
      and grounds.justify(all[index], history, horizon, settings)
  }
}
