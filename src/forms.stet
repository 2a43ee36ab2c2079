// How a request or a reply gives an uncertainty and its degrees of freedom.
import error
import json { Json }
import ./budget { StatedFreedom }
import ./certified { Value }
import ./number { AtLeastOne, Positive }
import ./uncertainty { Certified, Distribution, Uncertainty }

pub data Form {
  standard_uncertainty: Positive? = none,
  expanded_uncertainty: Positive? = none,
  coverage_factor: AtLeastOne? = none,
  half_width: Positive? = none,
  distribution: Distribution? = none,
  degrees_of_freedom: StatedFreedom? = none,
}

pub Form is Json

pub fn of(uncertainty: Uncertainty, freedom: StatedFreedom) -> Form {
  form = Form { degrees_of_freedom: freedom }
  match uncertainty {
    :standard(amount) => Form { ..form, standard_uncertainty: amount }
    :expanded(amount, factor) => Form {
      ..form,
      expanded_uncertainty: amount,
      coverage_factor: factor,
    }
    :half_width(amount, distribution) => Form { ..form, half_width: amount, distribution }
  }
}

// `path` goes before a field's name in a refusal, as "budget[2]." does.
pub fn Form.read(self, path: Str) -> (Uncertainty, StatedFreedom) {
  // Nothing that was sent is ignored, and a reply shows just that.
  claim if succeeds { of(result.0, result.1) == self }

  is_expanded = @expanded_uncertainty is not none or @coverage_factor is not none
  is_half_width = @half_width is not none or @distribution is not none
  has_standard = @standard_uncertainty is not none
  if has_standard and is_expanded or is_half_width and (has_standard or is_expanded) {
    second = if is_half_width { "half_width" } else { "expanded_uncertainty" }
    fail error.with_field(error.bad_request("can't go with another form"), "{path}{second}")
  }

  uncertainty: Uncertainty = if is_expanded {
    :expanded(
      needed(path, "expanded_uncertainty", @expanded_uncertainty),
      needed(path, "coverage_factor", @coverage_factor),
    )
  } else if is_half_width {
    :half_width(
      needed(path, "half_width", @half_width),
      needed(path, "distribution", @distribution),
    )
  } else {
    :standard(needed(path, "standard_uncertainty", @standard_uncertainty))
  }

  (uncertainty, needed(path, "degrees_of_freedom", @degrees_of_freedom))
}

pub fn Form.read_certified(self, path: Str) -> Value {
  claim if succeeds { of(result.uncertainty, result.freedom) == self }

  (uncertainty, freedom) = @read(path)
  allowed =
    error.check_field("{path}half_width", Certified.of(uncertainty), "isn't for a certificate")
  Value { uncertainty: allowed, freedom }
}

fn needed<T>(path: Str, name: Str, take value: T?) -> T {
  error.check_field("{path}{name}", value, "is needed")
}
