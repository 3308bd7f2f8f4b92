import icons { Icon }
import ../announcements { Announcement }

pub view Callouts(announcements: [Announcement]) {
  <div class="callouts" role="status">
    for i, announcement in announcements key i {
      <p data-topic={announcement.topic.name}>
        match announcement.topic {
          :rest => <Icon name={icons.armchair}/>
          :stop => <Icon name={icons.sandwich}/>
          :helpers => <Icon name={icons.hand_helping}/>
        }
        {announcement.text}
      </p>
    }
  </div>
}
