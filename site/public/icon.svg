<svg xmlns="http://www.w3.org/2000/svg" viewBox="0 0 32 32">
  <circle cx="16" cy="16" r="14.5" fill="#384857" stroke="#aebbc6" stroke-width="3"/>
  <circle cx="20" cy="12" r="5.5" fill="#080f15" stroke="#2fbf9b" stroke-width="2"/>
  <rect x="7" y="16.5" width="8" height="8" rx="1.5" fill="#7c8cf8"/>
  <circle cx="9.5" cy="11.5" r="2.8" fill="#f5c144"/>
  <circle cx="21" cy="23" r="2.8" fill="#f5c144"/>
</svg>
