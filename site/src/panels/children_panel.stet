// A tab for each child, and the tools for the one who's chosen.
import widgets/tabs
import ../rules/song { Kid }
import ../rules/speed { Gait, Limit, ratio_text, sound_text, walking }
import ../state/studio
import ../state/walkers
import ./lead_chart { LeadChart }
import ./plan_list { PlanList }
import ./planner_panel { PlannerPanel }
import ./routine_grid { RoutineGrid }

const limits = Gait.all.filter(gait => gait.speed >= walking).map(gait => Int(gait.speed))

fn doing_now(kid: Kid) -> Text {
  if not studio.piece.child(kid).is_on_belt { return "off the belt" }
  if walkers.is_in_step(kid) {
    "in step with Gran"
  } else {
    sound_text(walkers.stance_of(kid).speed)
  }
}

fn set_limit(pace: Int) { studio.change_child(:limit(Limit.of(pace) else return)) }

pub view ChildrenPanel() {
  <section class="panel children {studio.kid.name}" aria-label="The children">
    <tabs.Tabs
      id="children"
      class="kids"
      aria-label="Children"
      items={Kid.all}
      selected={studio.kid}
      on.select={studio.act(:choose(value))}
    >
      view label(kid) {
        <span class="kid {kid.name}">
          <b>{kid.title}</b>
          if studio.piece.child(kid).warning(studio.belt_steps) is some(warning) {
            <small class="misfit">{warning.text}</small>
          }
          <small class="doing" aria-hidden="true">{doing_now(kid)}</small>
        </span>
      }
    </tabs.Tabs>
    <tabs.Panel id="children" class="tools">
      <Settings/>
      <RoutineGrid/>
      <LeadChart/>
      <PlanList/>
      <PlannerPanel/>
    </tabs.Panel>
  </section>
}

view Settings() {
  <div class="settings">
    <p>"Draw " <b>"{studio.kid.title}'s"</b> " routine"</p>
    <label class="inline">
      <input
        type="checkbox"
        role="switch"
        checked={studio.chosen.is_on_belt}
        on.change={studio.change_child(:on_belt(checked))}
      />
      "On the belt"
    </label>
    <label class="inline">
      "Speed limit"
      <select value={Int(studio.chosen.limit)} on.change={set_limit(value)}>
        for limit in limits {
          <option value={limit}>{ratio_text(Limit(limit))}</option>
        }
      </select>
    </label>
  </div>
}
