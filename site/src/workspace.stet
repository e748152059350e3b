// The open problem: its name, its tabs, and the screen that's chosen.
import icons { Icon }
import widgets/tabs
import ./navigation { Screen }
import ./rules/problem { Problem }
import ./rules/times { limit_text }
import ./screens/groups_screen { GroupsScreen }
import ./screens/results_screen { ResultsScreen }
import ./screens/scores_screen { ScoresScreen }
import ./screens/tests_screen { TestsScreen }
import ./screens/trim_screen { TrimScreen }
import ./store

pub view Workspace(problem: Problem) {
  <header class="problem-head">
    <hgroup>
      <h1>{problem.name}</h1>
      <p>
        {summary(problem)}
        if store.is_first_visit {
          " · This is a sample to play with. "
          <button class="link" on.click={navigation.open(:problem(none))}>
            "Start your own problem"
          </button>
        }
      </p>
    </hgroup>
    <button
      class="ghost"
      aria-label="Edit name and sizes"
      on.click={navigation.open(:problem(problem))}
    >
      <Icon name={icons.settings_2}/><span class="wide-only">"Edit name and sizes"</span>
    </button>
  </header>
  <tabs.Tabs
    id="screens"
    aria-label="Screens"
    items={Screen.all}
    selected={navigation.screen}
    on.select={navigation.show(value)}
  >
    view label(screen) { {screen.label} }
  </tabs.Tabs>
  <tabs.Panel id="screens" class="screen">
    match navigation.screen {
      :scores => <ScoresScreen problem={problem}/>
      :results => <ResultsScreen problem={problem}/>
      :tests => <TestsScreen problem={problem}/>
      :groups => <GroupsScreen problem={problem}/>
      :trim => <TrimScreen problem={problem}/>
    }
  </tabs.Panel>
}

fn summary(problem: Problem) -> Text {
  counts = [
    problem.tests.size.with_noun("test", "tests"),
    problem.groups.size.with_noun("group", "groups"),
    problem.solutions.size.with_noun("solution", "solutions"),
    problem.total_points().with_noun("point", "points"),
  ].join(" · ")

  if problem.time_limit is some(limit) {
    "{counts} · time limit {limit_text(limit)}"
  } else {
    counts
  }
}
