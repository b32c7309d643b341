import ../art/shapes { Shape }

pub view Shapes(shapes: [Shape]) {
  <g fill="none" stroke-linecap="round" stroke-linejoin="round">
    for i, shape in shapes key i {
      match shape.line_width {
        some(width) => <path d={shape.path} stroke="{shape.color}" stroke-width={width}/>
        none => <path d={shape.path} fill="{shape.color}"/>
      }
    }
  </g>
}
