// The whole way from a plane's crossings to its indices.
import ./axes { Axis, Triple }
import ./fraction { Value, whole }
import ./plane { Plane }
import ./words { say }

pub view Summary(plane: Plane) {
  multiplier = plane.multiplier()

  <dl class="panel summary">
    <Line label={say(:step(:crossings))} values={plane.crossings}/>
    <Line label={say(:step(:reciprocals))} values={plane.reciprocals()}/>
    <Line
      label={say(:indices) + if multiplier == whole(1) { "" } else { " (× {multiplier.text()})" }}
      values={plane.indices.map(index => whole(index))}
    />
  </dl>
}

view Line(label: Str, values: Triple<Value>) {
  <div>
    <dt>{label}</dt>
    for axis in Axis.all { <dd class="axis-{axis.name}">{values.at(axis).text()}</dd> }
  </div>
}
