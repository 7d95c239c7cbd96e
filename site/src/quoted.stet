// Every quotation on the page is drawn by this view.
import ./quotations { Quotation }

pub view Quoted(quotation: Quotation) {
  <blockquote dir="auto">
    for at, piece in quotation.pieces key at {
      if piece.is_marked { <mark>{piece.text}</mark> } else { {piece.text} }
    }
  </blockquote>
}
