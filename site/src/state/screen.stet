// How sharp the screen is. That can change while every size stays the same, as on another monitor.
import browser

pub var pixel_ratio = window.device_pixel_ratio

task follow_pixel_ratio {
  loop {
    _ = await Window.next_frame()
    @pixel_ratio = window.device_pixel_ratio
  }
}
