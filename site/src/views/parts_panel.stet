// The catalog, from which a click adds a part.
import icons { Icon }
import ../catalog { Family, Model, Own }
import ../changes { can_add }
import ../design { max_parts }
import ../own_parts
import ../steps
import ../studio
import ../wording { listed_size }
import ./artwork { Thumbnail }
import ./part_dialog { PartDialog }
import ./price { Price }

pub view PartsPanel() {
  var is_making = false
  var edited: Own? = none

  <p class="hint">
    "Click a part to add it. Its price is the diameter that it would add, in millimeters. Further searching may bring that down, even to nothing."
  </p>
  <button class="small" on.click={@is_making = true}>
    <Icon name={icons.pencil_ruler}/>"New part"
  </button>
  if @is_making {
    <PartDialog edited={none} on.close={@is_making = false}/>
  }
  if @edited is not none { <PartDialog edited={@edited} on.close={@edited = none}/> }
  if studio.chosen.parts.size >= max_parts - 1 {
    <p class="alert">
      "A tip holds up to {max_parts} parts, and this one has {studio.chosen.parts.size}."
    </p>
  }
  for family in Family.all {
    <h2 class="caption">{family.title}</h2>
    for model in own_parts.listed.models_in(family) key model {
      <Offer model={model}/>
      if model is :own(entry) {
        <div class="row upkeep">
          <button
            id="edit-{model.id()}"
            class="ghost small"
            aria-label="Edit {entry.name}"
            on.click={@edited = entry}
          >
            <Icon name={icons.pencil}/>"Edit"
          </button>
          <button
            class="ghost small"
            aria-label="Delete {entry.name}"
            on.click={own_parts.ask_to_delete(entry)}
          >
            <Icon name={icons.trash_2}/>"Delete"
          </button>
        </div>
      }
    }
  }
}

view Offer(model: Model) {
  is_open = can_add(studio.chosen, model)

  <button
    class="plain offer"
    aria-label="Add {model.title()}"
    aria-describedby="price-{model.id()}"
    disabled={not is_open}
    on.click={steps.apply(:add(model))}
  >
    <Thumbnail model={model}/>
    <span class="words">
      {model.title()}
      if model is :own(_) {
        " " <span class="badge primary">{model.note()}</span>
        <small>{listed_size(model)}</small>
      } else {
        <small>"{listed_size(model)} · {model.note()}"</small>
      }
    </span>
    if is_open {
      <Price id="price-{model.id()}" change={:add(model)}/>
      <Icon name={icons.plus}/>
    }
  </button>
}
