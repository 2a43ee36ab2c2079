// What a certificate says of its standard.
import ./budget { StatedFreedom }
import ./names { Code }
import ./uncertainty { Certified }

pub data Value { uncertainty: Certified, freedom: StatedFreedom }
pub data Point { id: Code, value: Value }

pub const max_points = 200

// They're in the order that they were sent, and have different ids.
pub type Points = List<Point> where 1 <= it.size <= max_points

// The points are frozen, since a certificate is copied for each row that cites it.
pub type Values = single(Value) | points(Frozen<Points>)

// The value at that point, or with no point, the certificate's only one.
pub fn Values.at(self, point: Code?) -> Value? {
  match (self, point) {
    (:single(value), none) => value
    (:points(points), some(id)) => points.first_where(listed => listed.id == id)?.value
    else => none
  }
}
