// The rules between parts, and a form for another.
import icons { Icon }
import ../changes { Objection, objection_to }
import ../design { Rule, Side }
import ../geometry { least_offset }
import ../measures { reading }
import ../steps
import ../studio
import ../units { mm }
import ../wording { objection_text, rule_text }

pub view RulesPanel() {
  limits = studio.chosen.limits

  if studio.chosen.rules.is_empty() {
    <p>"There are no rules yet. Jets, a second light and steering wires bring their own."</p>
  }
  <ul class="list rules" tabindex="-1">
    for rule in studio.chosen.rules key rule { <RuleRow rule={rule}/> }
  </ul>
  if not studio.chosen.parts.is_empty() { <RuleForm/> }
  <p>
    "Neighbors are at most {mm(limits.wall + limits.slack)} mm apart. "
    "Opposite parts face each other across the axis to within 5°, each at least {mm(least_offset)} mm from it. "
    "A part at the rim is within {mm(limits.slack)} mm of the outer wall, and 5° of its side."
  </p>
}

view RuleRow(rule: Rule) {
  words = rule_text(rule)

  <li>
    <div>
      <span>{words}</span>
      <small>{reading(studio.proposal, rule) else "…"}</small>
    </div>
    if studio.verdict is :no_fit_found and not studio.proposal.keeps(rule) {
      <span class="badge danger">"Not met"</span>
    }
    <button
      class="ghost icon small"
      aria-label="Drop {words}"
      data-tip="Drop this rule"
      on.click={steps.apply(:remove_rule(rule))}
    >
      <Icon name={icons.x}/>
    </button>
  </li>
}

table Relation | title: Str          | side: Side? {
  next_to      | "next to"           | none
  opposite     | "opposite"          | none
  top          | "at the top rim"    | :top
  bottom       | "at the bottom rim" | :bottom
  left         | "at the left rim"   | :left
  right        | "at the right rim"  | :right
}

fn Relation.rule(self, first: Str, second: Str) -> Rule {
  if @side is some(side) { return :at_rim(first, side) }
  if self == :next_to { :neighbors(first, second) } else { :opposite(first, second) }
}

view RuleForm() {
  var first = ""
  var relation = Relation.next_to
  var second = ""
  var objection: Objection? = none

  fn submit() {
    rule = @relation.rule(@first, @second)
    @objection = objection_to(studio.chosen, rule)
    steps.apply(:add_rule(rule))
  }

  <form on.submit={submit()} on.change={@objection = none}>
    <h2 class="caption">"New rule"</h2>
    <PartPicker label="Part" tag={edit @first}/>
    <select aria-label="Where it goes" value={edit @relation}>
      for choice in Relation.all { <option value={choice.name}>{choice.title}</option> }
    </select>
    if @relation.side is none { <PartPicker label="Other part" tag={edit @second}/> }
    if @objection is some(reason) {
      <div class="danger" role="alert">{objection_text(reason)}</div>
    }
    <button>"Add rule"</button>
  </form>
}

view PartPicker(label: Str, edit tag: Text) {
  <select aria-label={label} value={edit @tag}>
    <option value="">"{label}…"</option>
    for part in studio.chosen.parts {
      <option value={part.tag}>"{part.tag} · {part.model.title()}"</option>
    }
  </select>
}
