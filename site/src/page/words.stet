// What the page says.
import ../drafting { Tool }

pub table tool_name(tool: Tool) -> Str {
  :casting    => "Casting"
  :feeder     => "Feeder"
  :insulation => "Insulate"
  :chill      => "Chill"
  :eraser     => "Erase"
}

pub table tool_hint(tool: Tool) -> Str {
  :casting    => "Draw the shape that you want to keep."
  :feeder     => "Add spare liquid. It has to touch the casting, and freeze after it."
  :insulation => "Keep a feeder or a thin neck warm, even during a pour."
  :chill      => "Freeze a heavy part early with a cold block, even during a pour."
  :eraser     => "Rub out rigging. Start on the casting to rub that out too."
}
