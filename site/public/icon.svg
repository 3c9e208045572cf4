<svg xmlns="http://www.w3.org/2000/svg" viewBox="-16 -16 32 32">
  <circle r="16" fill="#130f1f"/>
  <circle cy="-10" r="4" fill="#ff7a6b"/>
  <circle cx="8.7" cy="-5" r="4" fill="#ffc24b"/>
  <circle cx="8.7" cy="5" r="4" fill="#a5e06b"/>
  <circle cy="10" r="4" fill="#4fd8cf"/>
  <circle cx="-8.7" cy="5" r="4" fill="#84aaff"/>
  <circle cx="-8.7" cy="-5" r="4" fill="#e896f5"/>
</svg>
