// The latest news, above the plant.
import icons { Icon }
import ../desk
import ../rules/calendar
import ../rules/news { Topic }

fn icon_for(topic: Topic) -> icons.Drawing {
  match topic {
    :note => icons.sticky_note
    :forecast | :storm => icons.cloud_rain
    :blower_failed => icons.fan
    :cloudy | :cloudier | :too_young => icons.triangle_alert
    :over_limit => icons.flask_conical
    :storm_passed | :blower_mended | :of_age | :within_limit => icons.circle_check
  }
}

pub view Bulletins() {
  <div role="status">
    for i, bulletin in news.to_show(desk.current) key i {
      <div class="bulletin {bulletin.topic.name}" class.breaking={bulletin.hour == desk.now}>
        <Icon name={icon_for(bulletin.topic)}/>
        <p>
          <strong>{bulletin.title()}</strong>
          <time>{calendar.stamp(bulletin.hour)}</time>
          <span>{bulletin.detail}</span>
        </p>
      </div>
    }
  </div>
}
