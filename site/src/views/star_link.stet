import ../rules/stars { StarId }
import ../state/book
import ../state/orders

// A star's current name, which finds it in the sky.
pub view StarLink(id: StarId) {
  <button class="plain star-link tint-{stars.star(id).tint.name}" on.click={orders.find(id)}>
    {book.notebook.star_name(id)}
  </button>
}
