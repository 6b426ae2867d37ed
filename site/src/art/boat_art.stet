import ../rules/fruit { Basket }
import ./heap { Heap }

pub table Mood | mouth: Literal {
  waiting      | "M-3 6Q1 8 5 6"
  pleased      | "M-4 5Q1 13 6 5Z"
  unmoved      | "M-3 8Q1 5 5 8"
}

pub view BoatArt(cargo: Basket, shirt: Literal, skin: Literal, mood: Mood) {
  <svg viewBox="0 0 240 140" aria-hidden="true">
    <ellipse cx="120" cy="128" rx="98" ry="9" fill="#04323a" opacity="0.3"/>
    <g>
      <Rower shirt={shirt} skin={skin} mood={mood}/>
      <g transform="translate(148 101)"><Heap basket={cargo} width={136.0}/></g>
      <path d="M3 82Q30 99 70 99H170Q210 99 237 82 226 126 182 127H58Q14 126 3 82Z" fill="#7a4423"/>
      <path
        d="M12 98Q36 110 70 110H170Q204 110 228 98"
        fill="none"
        stroke={shirt}
        stroke-width="6"
      />
      <path
        d="M30 118Q48 120 70 120H170Q192 120 210 118"
        fill="none"
        stroke="#572e15"
        stroke-width="1.5"
      />
      <path
        d="M3 82Q30 100 70 100H170Q210 100 237 82"
        fill="none"
        stroke="#d39a5b"
        stroke-width="5"
        stroke-linecap="round"
      />
      <path d="M52 66 24 116" stroke="#e6bd80" stroke-width="3" stroke-linecap="round"/>
      <path d="M25 114 16 130" stroke="#e6bd80" stroke-width="8" stroke-linecap="round"/>
      <circle cx="42" cy="84" r="4.5" fill={skin}/>
    </g>
    <path
      d="M34 129q10-4 20 0t20 0M104 132q10-4 20 0t20 0M170 129q10-4 20 0t20 0"
      fill="none"
      stroke="#d8fbf3"
      stroke-width="2"
      stroke-linecap="round"
      opacity="0.55"
    />
  </svg>
}

view Rower(shirt: Literal, skin: Literal, mood: Mood) {
  <g transform="translate(58 50)">
    <path d="M-21 52Q-22 14 0 13 22 14 21 52Z" fill={shirt}/>
    <path d="M-6 13 1 23 7 13Z" fill={skin}/>
    <circle r="14.5" fill={skin}/>
    <g fill="none" stroke="#3a2012" stroke-linecap="round" stroke-linejoin="round">
      <path d="M-4 0h.1M7 0h.1" stroke-width="3"/>
      <path d={mood.mouth} stroke-width="1.6"/>
    </g>
    <path d="M-31-6 0-30 31-6Q0-1-31-6Z" fill="#f3d692" stroke="#b48a3f" stroke-linejoin="round"/>
    <path d="M-19-15Q0-11 19-15" fill="none" stroke={shirt} stroke-width="2.5"/>
  </g>
}
