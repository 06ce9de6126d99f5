// The simulated incidents that the page offers.
import ./simulator { Plan, Planted }

pub table Incident | title: Str {
  bad_night        | "One bad night"
  turn             | "A turn on the spot"
  frozen_wire      | "The frozen wire"
  shared_drift     | "Both satellite receivers drift"
  two_left         | "Only two sources left"
}

pub table story(incident: Incident) -> Str {
  :bad_night    => "A supply ship turns beside a platform, and then its sensors go wrong one after another."
  :turn         => "The ship turns right round, and every sensor swings through tens of metres. Change a mounting place under Sensors to see what a bad survey would do."
  :frozen_wire  => "The taut wire sticks. It looks like the steadiest sensor aboard, until a gust moves the ship."
  :shared_drift => "Both receivers take the same bad corrections, so they agree with each other all the way."
  :two_left     => "The wire is lifted, and then satellite and acoustic part company. Give GPS 2 a source of its own under Sensors, and the healthy acoustic gets the blame."
}

pub fn plan(incident: Incident) -> Plan {
  match incident {
    :bad_night => Plan {
      turn: 50,
      turn_start: 50,
      gust: 9,
      gust_start: 410,
      planted: [
        Planted { target: :gps_2, mishap: :jump, start: 200, length: 80, size: 7, bearing: 20.0 },
        Planted { target: :wire, mishap: :freeze, start: 370, length: 220 },
        Planted {
          target: :both_gps,
          mishap: :drift,
          start: 660,
          length: 220,
          size: 11,
          bearing: 140.0,
        },
        Planted { target: :wire, mishap: :dropout, start: 950, length: 210 },
        Planted {
          target: :acoustic,
          mishap: :jump,
          start: 1010,
          length: 110,
          size: 6,
          bearing: 300.0,
        },
      ],
    }
    :turn => Plan { turn: 360, turn_start: 300 }
    :frozen_wire => Plan {
      gust: 12,
      gust_start: 640,
      planted: [Planted { target: :wire, mishap: :freeze, start: 300, length: 660 }],
    }
    :shared_drift => Plan {
      planted: [Planted { target: :both_gps, mishap: :drift, start: 360, length: 600, size: 15 }],
    }
    :two_left => Plan {
      planted: [
        Planted { target: :wire, mishap: :dropout, start: 240, length: 1000 },
        Planted { target: :both_gps, mishap: :drift, start: 480, length: 750, size: 15 },
      ],
    }
  }
}
