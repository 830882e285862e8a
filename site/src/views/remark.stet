// A remark, which a screen reader says whenever it changes.
import ./words { Remark }

pub view RemarkBox(remark: Remark, subheading: Text? = none, ...div) {
  <div class.bad={remark.is_warning} role="status" ...>
    <p class="headline">{remark.headline}</p>
    if subheading is some(line) { <p class="subheading">{line}</p> }
    <p>{remark.detail}</p>
  </div>
}
