// The parts whose entries have been edited or deleted. They go on working at the size they have.
import ../own_parts
import ../studio
import ../wording { listed_size, unlisted_text }

pub view UnlistedParts() {
  parts = studio.chosen.parts.filter(part => not own_parts.listed.has(part.model))

  if parts.is_empty() { return }

  <ul class="list unlisted">
    for part in parts {
      <li>
        <div>"{part.tag} {part.model.title()}"<small>{listed_size(part.model)}</small></div>
        <span class="badge">{unlisted_text}</span>
      </li>
    }
  </ul>
}
