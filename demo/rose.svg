<svg xmlns="http://www.w3.org/2000/svg" width="1000" height="1000"
  font-family="sans-serif" text-anchor="middle">
<rect width="1000" height="1000" fill="#fbf6ec"/>
<circle cx='500' cy='500' r='480' fill='#22303c'/>
<circle cx='500' cy='500' r='160' fill='#fbf6ec'/>
<circle cx='820' cy='500' r='160' fill='#fbf6ec'/>
<circle cx='660' cy='222.86' r='160' fill='#fbf6ec'/>
<circle cx='340' cy='222.86' r='160' fill='#fbf6ec'/>
<circle cx='180' cy='500' r='160' fill='#fbf6ec'/>
<circle cx='340' cy='777.14' r='160' fill='#fbf6ec'/>
<circle cx='660' cy='777.14' r='160' fill='#fbf6ec'/>
<circle cx='133.42' cy='711.65' r='56.71' fill='#9dbfe0'/>
<circle cx='133.42' cy='288.35' r='56.71' fill='#9dbfe0'/>
<circle cx='866.58' cy='288.35' r='56.71' fill='#9dbfe0'/>
<circle cx='866.58' cy='711.65' r='56.71' fill='#9dbfe0'/>
<circle cx='500' cy='923.3' r='56.71' fill='#9dbfe0'/>
<circle cx='500' cy='76.7' r='56.71' fill='#9dbfe0'/>
<circle cx='73.54' cy='346.53' r='26.77' fill='#4fb0a5'/>
<circle cx='926.46' cy='346.53' r='26.77' fill='#f0bb54'/>
<circle cx='926.46' cy='653.47' r='26.77' fill='#4fb0a5'/>
<circle cx='73.54' cy='653.47' r='26.77' fill='#f0bb54'/>
<circle cx='846.13' cy='207.4' r='26.77' fill='#4fb0a5'/>
<circle cx='846.13' cy='792.6' r='26.77' fill='#f0bb54'/>
<circle cx='153.87' cy='792.6' r='26.77' fill='#4fb0a5'/>
<circle cx='153.87' cy='207.4' r='26.77' fill='#f0bb54'/>
<circle cx='419.68' cy='946.06' r='26.77' fill='#f0bb54'/>
<circle cx='580.32' cy='946.06' r='26.77' fill='#4fb0a5'/>
<circle cx='580.32' cy='53.94' r='26.77' fill='#f0bb54'/>
<circle cx='419.68' cy='53.94' r='26.77' fill='#4fb0a5'/>
<circle cx='340' cy='407.62' r='24.75' fill='#9dbfe0'/>
<circle cx='500' cy='684.76' r='24.75' fill='#9dbfe0'/>
<circle cx='660' cy='407.62' r='24.75' fill='#9dbfe0'/>
<circle cx='500' cy='315.24' r='24.75' fill='#9dbfe0'/>
<circle cx='660' cy='592.38' r='24.75' fill='#9dbfe0'/>
<circle cx='340' cy='592.38' r='24.75' fill='#9dbfe0'/>
<circle cx='803.58' cy='324.72' r='16.04' fill='#e4674b'/>
<circle cx='803.58' cy='675.28' r='16.04' fill='#e4674b'/>
<circle cx='196.42' cy='675.28' r='16.04' fill='#e4674b'/>
<circle cx='196.42' cy='324.72' r='16.04' fill='#e4674b'/>
<circle cx='500' cy='850.55' r='16.04' fill='#e4674b'/>
<circle cx='500' cy='149.45' r='16.04' fill='#e4674b'/>
<circle cx='50.58' cy='381.77' r='15.29' fill='#9dbfe0'/>
<circle cx='949.42' cy='381.77' r='15.29' fill='#9dbfe0'/>
<circle cx='949.42' cy='618.23' r='15.29' fill='#9dbfe0'/>
<circle cx='50.58' cy='618.23' r='15.29' fill='#9dbfe0'/>
<circle cx='827.1' cy='169.89' r='15.29' fill='#9dbfe0'/>
<circle cx='827.1' cy='830.11' r='15.29' fill='#9dbfe0'/>
<circle cx='172.9' cy='169.89' r='15.29' fill='#9dbfe0'/>
<circle cx='172.9' cy='830.11' r='15.29' fill='#9dbfe0'/>
<circle cx='377.68' cy='948.33' r='15.29' fill='#9dbfe0'/>
<circle cx='622.32' cy='51.67' r='15.29' fill='#9dbfe0'/>
<circle cx='377.68' cy='51.67' r='15.29' fill='#9dbfe0'/>
<circle cx='622.32' cy='948.33' r='15.29' fill='#9dbfe0'/>
<circle cx='70.22' cy='690.14' r='10.05' fill='#4fb0a5'/>
<circle cx='70.22' cy='309.86' r='10.05' fill='#f0bb54'/>
<circle cx='929.78' cy='690.14' r='10.05' fill='#f0bb54'/>
<circle cx='929.78' cy='309.86' r='10.05' fill='#4fb0a5'/>
<circle cx='879.55' cy='222.86' r='10.05' fill='#f0bb54'/>
<circle cx='120.45' cy='777.14' r='10.05' fill='#f0bb54'/>
<circle cx='120.45' cy='222.86' r='10.05' fill='#4fb0a5'/>
<circle cx='879.55' cy='777.14' r='10.05' fill='#4fb0a5'/>
<circle cx='629.86' cy='609.78' r='10.05' fill='#4fb0a5'/>
<circle cx='370.14' cy='390.22' r='10.05' fill='#4fb0a5'/>
<circle cx='309.86' cy='390.22' r='10.05' fill='#e4674b'/>
<circle cx='530.14' cy='667.36' r='10.05' fill='#f0bb54'/>
<circle cx='469.86' cy='667.36' r='10.05' fill='#4fb0a5'/>
<circle cx='690.14' cy='390.22' r='10.05' fill='#e4674b'/>
<circle cx='629.86' cy='390.22' r='10.05' fill='#f0bb54'/>
<circle cx='469.86' cy='332.64' r='10.05' fill='#f0bb54'/>
<circle cx='530.14' cy='332.64' r='10.05' fill='#4fb0a5'/>
<circle cx='690.14' cy='609.78' r='10.05' fill='#e4674b'/>
<circle cx='309.86' cy='609.78' r='10.05' fill='#e4674b'/>
<circle cx='370.14' cy='609.78' r='10.05' fill='#f0bb54'/>
<circle cx='340' cy='442.42' r='10.05' fill='#f0bb54'/>
<circle cx='500' cy='719.56' r='10.05' fill='#e4674b'/>
<circle cx='500' cy='280.44' r='10.05' fill='#e4674b'/>
<circle cx='660' cy='442.42' r='10.05' fill='#4fb0a5'/>
<circle cx='660' cy='557.58' r='10.05' fill='#f0bb54'/>
<circle cx='340' cy='557.58' r='10.05' fill='#4fb0a5'/>
<circle cx='449.78' cy='967.27' r='10.04' fill='#4fb0a5'/>
<circle cx='550.22' cy='32.73' r='10.04' fill='#4fb0a5'/>
<circle cx='550.22' cy='967.27' r='10.04' fill='#f0bb54'/>
<circle cx='449.78' cy='32.73' r='10.04' fill='#f0bb54'/>
<circle cx='960.36' cy='404.38' r='9.83' fill='#f0bb54'/>
<circle cx='960.36' cy='595.62' r='9.83' fill='#4fb0a5'/>
<circle cx='39.64' cy='595.62' r='9.83' fill='#f0bb54'/>
<circle cx='39.64' cy='404.38' r='9.83' fill='#4fb0a5'/>
<circle cx='812.98' cy='149.12' r='9.82' fill='#4fb0a5'/>
<circle cx='812.98' cy='850.88' r='9.82' fill='#f0bb54'/>
<circle cx='187.02' cy='149.12' r='9.82' fill='#f0bb54'/>
<circle cx='187.02' cy='850.88' r='9.82' fill='#4fb0a5'/>
<circle cx='352.63' cy='946.49' r='9.82' fill='#f0bb54'/>
<circle cx='647.37' cy='53.51' r='9.82' fill='#f0bb54'/>
<circle cx='352.63' cy='53.51' r='9.82' fill='#4fb0a5'/>
<circle cx='647.37' cy='946.49' r='9.82' fill='#4fb0a5'/>
<circle cx='108.31' cy='348.02' r='8.03' fill='#e4674b'/>
<circle cx='891.69' cy='348.02' r='8.03' fill='#e4674b'/>
<circle cx='108.31' cy='651.98' r='8.03' fill='#e4674b'/>
<circle cx='891.69' cy='651.98' r='8.03' fill='#e4674b'/>
<circle cx='827.45' cy='236.77' r='8.03' fill='#e4674b'/>
<circle cx='827.45' cy='763.23' r='8.03' fill='#e4674b'/>
<circle cx='172.55' cy='763.23' r='8.03' fill='#e4674b'/>
<circle cx='172.55' cy='236.77' r='8.03' fill='#e4674b'/>
<circle cx='435.77' cy='915.2' r='8.03' fill='#e4674b'/>
<circle cx='564.23' cy='915.2' r='8.03' fill='#e4674b'/>
<circle cx='564.23' cy='84.8' r='8.03' fill='#e4674b'/>
<circle cx='435.77' cy='84.8' r='8.03' fill='#e4674b'/>
<circle cx='216.87' cy='663.47' r='7.57' fill='#9dbfe0'/>
<circle cx='216.87' cy='336.53' r='7.57' fill='#9dbfe0'/>
<circle cx='783.13' cy='336.53' r='7.57' fill='#9dbfe0'/>
<circle cx='783.13' cy='663.47' r='7.57' fill='#9dbfe0'/>
<circle cx='500' cy='826.94' r='7.57' fill='#9dbfe0'/>
<circle cx='500' cy='173.06' r='7.57' fill='#9dbfe0'/>
<circle cx='966.35' cy='419.91' r='6.83' fill='#9dbfe0'/>
<circle cx='966.35' cy='580.09' r='6.83' fill='#9dbfe0'/>
<circle cx='33.65' cy='580.09' r='6.83' fill='#9dbfe0'/>
<circle cx='33.65' cy='419.91' r='6.83' fill='#9dbfe0'/>
<circle cx='802.53' cy='136.16' r='6.83' fill='#9dbfe0'/>
<circle cx='802.53' cy='863.84' r='6.83' fill='#9dbfe0'/>
<circle cx='197.47' cy='136.16' r='6.83' fill='#9dbfe0'/>
<circle cx='197.47' cy='863.84' r='6.83' fill='#9dbfe0'/>
<circle cx='336.18' cy='943.92' r='6.83' fill='#9dbfe0'/>
<circle cx='663.82' cy='56.08' r='6.83' fill='#9dbfe0'/>
<circle cx='336.18' cy='56.08' r='6.83' fill='#9dbfe0'/>
<circle cx='663.82' cy='943.92' r='6.83' fill='#9dbfe0'/>
<circle cx='176.42' cy='665.98' r='6.02' fill='#f0bb54'/>
<circle cx='176.42' cy='334.02' r='6.02' fill='#4fb0a5'/>
<circle cx='823.58' cy='665.98' r='6.02' fill='#4fb0a5'/>
<circle cx='823.58' cy='334.02' r='6.02' fill='#f0bb54'/>
<circle cx='194.47' cy='302.75' r='6.02' fill='#f0bb54'/>
<circle cx='194.47' cy='697.25' r='6.02' fill='#4fb0a5'/>
<circle cx='805.53' cy='302.75' r='6.02' fill='#4fb0a5'/>
<circle cx='805.53' cy='697.25' r='6.02' fill='#f0bb54'/>
<circle cx='518.05' cy='863.22' r='6.02' fill='#4fb0a5'/>
<circle cx='481.95' cy='863.22' r='6.02' fill='#f0bb54'/>
<circle cx='518.05' cy='136.78' r='6.02' fill='#f0bb54'/>
<circle cx='481.95' cy='136.78' r='6.02' fill='#4fb0a5'/>
<circle cx='703.55' cy='617.52' r='5.44' fill='#9dbfe0'/>
<circle cx='296.45' cy='617.52' r='5.44' fill='#9dbfe0'/>
<circle cx='383.55' cy='617.52' r='5.44' fill='#9dbfe0'/>
<circle cx='456.45' cy='659.62' r='5.44' fill='#9dbfe0'/>
<circle cx='383.55' cy='382.48' r='5.44' fill='#9dbfe0'/>
<circle cx='616.45' cy='617.52' r='5.44' fill='#9dbfe0'/>
<circle cx='296.45' cy='382.48' r='5.44' fill='#9dbfe0'/>
<circle cx='543.55' cy='340.38' r='5.44' fill='#9dbfe0'/>
<circle cx='543.55' cy='659.62' r='5.44' fill='#9dbfe0'/>
<circle cx='703.55' cy='382.48' r='5.44' fill='#9dbfe0'/>
<circle cx='616.45' cy='382.48' r='5.44' fill='#9dbfe0'/>
<circle cx='456.45' cy='340.38' r='5.44' fill='#9dbfe0'/>
<circle cx='340' cy='457.91' r='5.44' fill='#9dbfe0'/>
<circle cx='500' cy='735.05' r='5.44' fill='#9dbfe0'/>
<circle cx='500' cy='264.95' r='5.44' fill='#9dbfe0'/>
<circle cx='660' cy='457.91' r='5.44' fill='#9dbfe0'/>
<circle cx='660' cy='542.09' r='5.44' fill='#9dbfe0'/>
<circle cx='340' cy='542.09' r='5.44' fill='#9dbfe0'/>
<circle cx='71.85' cy='705.29' r='5.19' fill='#f0bb54'/>
<circle cx='71.85' cy='294.71' r='5.19' fill='#4fb0a5'/>
<circle cx='928.15' cy='705.29' r='5.19' fill='#4fb0a5'/>
<circle cx='928.15' cy='294.71' r='5.19' fill='#f0bb54'/>
<circle cx='891.85' cy='768.16' r='5.19' fill='#f0bb54'/>
<circle cx='108.15' cy='231.84' r='5.19' fill='#f0bb54'/>
<circle cx='891.85' cy='231.84' r='5.19' fill='#4fb0a5'/>
<circle cx='108.15' cy='768.16' r='5.19' fill='#4fb0a5'/>
<circle cx='463.7' cy='973.43' r='5.19' fill='#f0bb54'/>
<circle cx='536.3' cy='26.57' r='5.19' fill='#f0bb54'/>
<circle cx='536.3' cy='973.43' r='5.19' fill='#4fb0a5'/>
<circle cx='463.7' cy='26.57' r='5.19' fill='#4fb0a5'/>
<circle cx='45.62' cy='638.04' r='5.13' fill='#4fb0a5'/>
<circle cx='45.62' cy='361.96' r='5.13' fill='#f0bb54'/>
<circle cx='954.38' cy='638.04' r='5.13' fill='#f0bb54'/>
<circle cx='954.38' cy='361.96' r='5.13' fill='#4fb0a5'/>
<circle cx='846.72' cy='824.49' r='5.13' fill='#4fb0a5'/>
<circle cx='846.72' cy='175.51' r='5.13' fill='#f0bb54'/>
<circle cx='153.28' cy='824.49' r='5.13' fill='#f0bb54'/>
<circle cx='153.28' cy='175.51' r='5.13' fill='#4fb0a5'/>
<circle cx='392.36' cy='37.48' r='5.13' fill='#f0bb54'/>
<circle cx='607.64' cy='962.52' r='5.13' fill='#f0bb54'/>
<circle cx='392.36' cy='962.52' r='5.13' fill='#4fb0a5'/>
<circle cx='607.64' cy='37.48' r='5.13' fill='#4fb0a5'/>
<circle cx='30.02' cy='431.18' r='5.01' fill='#4fb0a5'/>
<circle cx='969.98' cy='431.18' r='5.01' fill='#f0bb54'/>
<circle cx='969.98' cy='568.82' r='5.01' fill='#4fb0a5'/>
<circle cx='30.02' cy='568.82' r='5.01' fill='#f0bb54'/>
<circle cx='794.58' cy='872.61' r='5.01' fill='#f0bb54'/>
<circle cx='794.58' cy='127.39' r='5.01' fill='#4fb0a5'/>
<circle cx='205.42' cy='127.39' r='5.01' fill='#f0bb54'/>
<circle cx='205.42' cy='872.61' r='5.01' fill='#4fb0a5'/>
<circle cx='324.61' cy='58.57' r='5.01' fill='#4fb0a5'/>
<circle cx='675.39' cy='58.57' r='5.01' fill='#f0bb54'/>
<circle cx='675.39' cy='941.43' r='5.01' fill='#4fb0a5'/>
<circle cx='324.61' cy='941.43' r='5.01' fill='#f0bb54'/>
<circle cx='930.02' cy='377.64' r='4.54' fill='#e4674b'/>
<circle cx='930.02' cy='622.36' r='4.54' fill='#e4674b'/>
<circle cx='69.98' cy='622.36' r='4.54' fill='#e4674b'/>
<circle cx='69.98' cy='377.64' r='4.54' fill='#e4674b'/>
<circle cx='179.03' cy='811.24' r='4.54' fill='#e4674b'/>
<circle cx='179.03' cy='188.76' r='4.54' fill='#e4674b'/>
<circle cx='820.97' cy='811.24' r='4.54' fill='#e4674b'/>
<circle cx='820.97' cy='188.76' r='4.54' fill='#e4674b'/>
<circle cx='609.05' cy='66.41' r='4.54' fill='#e4674b'/>
<circle cx='390.95' cy='933.59' r='4.54' fill='#e4674b'/>
<circle cx='390.95' cy='66.41' r='4.54' fill='#e4674b'/>
<circle cx='609.05' cy='933.59' r='4.54' fill='#e4674b'/>
<circle cx='227.25' cy='657.48' r='4.41' fill='#e4674b'/>
<circle cx='227.25' cy='342.52' r='4.41' fill='#e4674b'/>
<circle cx='772.75' cy='342.52' r='4.41' fill='#e4674b'/>
<circle cx='772.75' cy='657.48' r='4.41' fill='#e4674b'/>
<circle cx='500' cy='814.96' r='4.41' fill='#e4674b'/>
<circle cx='500' cy='185.04' r='4.41' fill='#e4674b'/>
<circle cx='940.32' cy='680.91' r='3.97' fill='#9dbfe0'/>
<circle cx='59.68' cy='680.91' r='3.97' fill='#9dbfe0'/>
<circle cx='59.68' cy='319.09' r='3.97' fill='#9dbfe0'/>
<circle cx='940.32' cy='319.09' r='3.97' fill='#9dbfe0'/>
<circle cx='876.83' cy='209.12' r='3.97' fill='#9dbfe0'/>
<circle cx='123.17' cy='209.12' r='3.97' fill='#9dbfe0'/>
<circle cx='123.17' cy='790.88' r='3.97' fill='#9dbfe0'/>
<circle cx='876.83' cy='790.88' r='3.97' fill='#9dbfe0'/>
<circle cx='436.51' cy='28.21' r='3.97' fill='#9dbfe0'/>
<circle cx='563.49' cy='971.79' r='3.97' fill='#9dbfe0'/>
<circle cx='436.51' cy='971.79' r='3.97' fill='#9dbfe0'/>
<circle cx='563.49' cy='28.21' r='3.97' fill='#9dbfe0'/>
<circle cx='120.18' cy='347.45' r='3.85' fill='#4fb0a5'/>
<circle cx='879.82' cy='347.45' r='3.85' fill='#f0bb54'/>
<circle cx='120.18' cy='652.55' r='3.85' fill='#f0bb54'/>
<circle cx='879.82' cy='652.55' r='3.85' fill='#4fb0a5'/>
<circle cx='822.02' cy='247.33' r='3.85' fill='#4fb0a5'/>
<circle cx='822.02' cy='752.67' r='3.85' fill='#f0bb54'/>
<circle cx='177.98' cy='752.67' r='3.85' fill='#4fb0a5'/>
<circle cx='177.98' cy='247.33' r='3.85' fill='#f0bb54'/>
<circle cx='442.2' cy='905.21' r='3.85' fill='#f0bb54'/>
<circle cx='557.8' cy='905.21' r='3.85' fill='#4fb0a5'/>
<circle cx='557.8' cy='94.79' r='3.85' fill='#f0bb54'/>
<circle cx='442.2' cy='94.79' r='3.85' fill='#4fb0a5'/>
<circle cx='27.66' cy='560.29' r='3.83' fill='#9dbfe0'/>
<circle cx='972.34' cy='560.29' r='3.83' fill='#9dbfe0'/>
<circle cx='27.66' cy='439.71' r='3.83' fill='#9dbfe0'/>
<circle cx='972.34' cy='439.71' r='3.83' fill='#9dbfe0'/>
<circle cx='788.38' cy='121.08' r='3.83' fill='#9dbfe0'/>
<circle cx='211.62' cy='121.08' r='3.83' fill='#9dbfe0'/>
<circle cx='211.62' cy='878.92' r='3.83' fill='#9dbfe0'/>
<circle cx='788.38' cy='878.92' r='3.83' fill='#9dbfe0'/>
<circle cx='316.05' cy='939.21' r='3.83' fill='#9dbfe0'/>
<circle cx='683.95' cy='939.21' r='3.83' fill='#9dbfe0'/>
<circle cx='683.95' cy='60.79' r='3.83' fill='#9dbfe0'/>
<circle cx='316.05' cy='60.79' r='3.83' fill='#9dbfe0'/>
<circle cx='517.47' cy='337.43' r='3.49' fill='#f0bb54'/>
<circle cx='322.53' cy='614.57' r='3.49' fill='#f0bb54'/>
<circle cx='357.47' cy='614.57' r='3.49' fill='#e4674b'/>
<circle cx='322.53' cy='385.43' r='3.49' fill='#4fb0a5'/>
<circle cx='677.47' cy='614.57' r='3.49' fill='#4fb0a5'/>
<circle cx='517.47' cy='662.57' r='3.49' fill='#4fb0a5'/>
<circle cx='642.53' cy='614.57' r='3.49' fill='#e4674b'/>
<circle cx='482.53' cy='337.43' r='3.49' fill='#4fb0a5'/>
<circle cx='357.47' cy='385.43' r='3.49' fill='#e4674b'/>
<circle cx='482.53' cy='662.57' r='3.49' fill='#f0bb54'/>
<circle cx='677.47' cy='385.43' r='3.49' fill='#f0bb54'/>
<circle cx='642.53' cy='385.43' r='3.49' fill='#e4674b'/>
<circle cx='527.96' cy='319.28' r='3.49' fill='#e4674b'/>
<circle cx='687.96' cy='596.41' r='3.49' fill='#f0bb54'/>
<circle cx='367.96' cy='596.41' r='3.49' fill='#4fb0a5'/>
<circle cx='632.04' cy='596.41' r='3.49' fill='#f0bb54'/>
<circle cx='367.96' cy='403.59' r='3.49' fill='#f0bb54'/>
<circle cx='312.04' cy='596.41' r='3.49' fill='#4fb0a5'/>
<circle cx='632.04' cy='403.59' r='3.49' fill='#4fb0a5'/>
<circle cx='312.04' cy='403.59' r='3.49' fill='#f0bb54'/>
<circle cx='527.96' cy='680.72' r='3.49' fill='#e4674b'/>
<circle cx='687.96' cy='403.59' r='3.49' fill='#4fb0a5'/>
<circle cx='472.04' cy='680.72' r='3.49' fill='#e4674b'/>
<circle cx='472.04' cy='319.28' r='3.49' fill='#e4674b'/>
<circle cx='329.52' cy='433.85' r='3.49' fill='#e4674b'/>
<circle cx='510.48' cy='710.99' r='3.49' fill='#f0bb54'/>
<circle cx='489.52' cy='289.01' r='3.49' fill='#f0bb54'/>
<circle cx='670.48' cy='433.85' r='3.49' fill='#e4674b'/>
<circle cx='649.52' cy='433.85' r='3.49' fill='#f0bb54'/>
<circle cx='670.48' cy='566.15' r='3.49' fill='#e4674b'/>
<circle cx='329.52' cy='566.15' r='3.49' fill='#e4674b'/>
<circle cx='350.48' cy='566.15' r='3.49' fill='#f0bb54'/>
<circle cx='649.52' cy='566.15' r='3.49' fill='#4fb0a5'/>
<circle cx='350.48' cy='433.85' r='3.49' fill='#4fb0a5'/>
<circle cx='510.48' cy='289.01' r='3.49' fill='#4fb0a5'/>
<circle cx='489.52' cy='710.99' r='3.49' fill='#4fb0a5'/>
<circle cx='608.78' cy='378.05' r='3.41' fill='#f0bb54'/>
<circle cx='711.22' cy='621.95' r='3.41' fill='#e4674b'/>
<circle cx='448.78' cy='344.81' r='3.41' fill='#f0bb54'/>
<circle cx='288.78' cy='621.95' r='3.41' fill='#e4674b'/>
<circle cx='711.22' cy='378.05' r='3.41' fill='#e4674b'/>
<circle cx='391.22' cy='378.05' r='3.41' fill='#4fb0a5'/>
<circle cx='448.78' cy='655.19' r='3.41' fill='#4fb0a5'/>
<circle cx='391.22' cy='621.95' r='3.41' fill='#f0bb54'/>
<circle cx='551.22' cy='344.81' r='3.41' fill='#4fb0a5'/>
<circle cx='551.22' cy='655.19' r='3.41' fill='#f0bb54'/>
<circle cx='288.78' cy='378.05' r='3.41' fill='#e4674b'/>
<circle cx='608.78' cy='621.95' r='3.41' fill='#4fb0a5'/>
<circle cx='500' cy='256.1' r='3.41' fill='#e4674b'/>
<circle cx='500' cy='743.9' r='3.41' fill='#e4674b'/>
<circle cx='340' cy='466.77' r='3.41' fill='#f0bb54'/>
<circle cx='660' cy='466.77' r='3.41' fill='#4fb0a5'/>
<circle cx='340' cy='533.23' r='3.41' fill='#4fb0a5'/>
<circle cx='660' cy='533.23' r='3.41' fill='#f0bb54'/>
<circle cx='81.06' cy='317.5' r='3.21' fill='#e4674b'/>
<circle cx='918.94' cy='682.5' r='3.21' fill='#e4674b'/>
<circle cx='81.06' cy='682.5' r='3.21' fill='#e4674b'/>
<circle cx='918.94' cy='317.5' r='3.21' fill='#e4674b'/>
<circle cx='132.48' cy='228.43' r='3.21' fill='#e4674b'/>
<circle cx='867.52' cy='228.43' r='3.21' fill='#e4674b'/>
<circle cx='132.48' cy='771.57' r='3.21' fill='#e4674b'/>
<circle cx='867.52' cy='771.57' r='3.21' fill='#e4674b'/>
<circle cx='551.42' cy='45.93' r='3.21' fill='#e4674b'/>
<circle cx='448.58' cy='954.07' r='3.21' fill='#e4674b'/>
<circle cx='551.42' cy='954.07' r='3.21' fill='#e4674b'/>
<circle cx='448.58' cy='45.93' r='3.21' fill='#e4674b'/>
<circle cx='926.42' cy='286.56' r='3.15' fill='#4fb0a5'/>
<circle cx='926.42' cy='713.44' r='3.15' fill='#f0bb54'/>
<circle cx='73.58' cy='713.44' r='3.15' fill='#4fb0a5'/>
<circle cx='73.58' cy='286.56' r='3.15' fill='#f0bb54'/>
<circle cx='101.95' cy='762.58' r='3.15' fill='#f0bb54'/>
<circle cx='898.05' cy='237.42' r='3.15' fill='#f0bb54'/>
<circle cx='101.95' cy='237.42' r='3.15' fill='#4fb0a5'/>
<circle cx='898.05' cy='762.58' r='3.15' fill='#4fb0a5'/>
<circle cx='471.63' cy='976.01' r='3.15' fill='#4fb0a5'/>
<circle cx='528.37' cy='976.01' r='3.15' fill='#f0bb54'/>
<circle cx='528.37' cy='23.99' r='3.15' fill='#4fb0a5'/>
<circle cx='471.63' cy='23.99' r='3.15' fill='#f0bb54'/>
<circle cx='832.13' cy='662.7' r='3.15' fill='#e4674b'/>
<circle cx='832.13' cy='337.3' r='3.15' fill='#e4674b'/>
<circle cx='167.87' cy='662.7' r='3.15' fill='#e4674b'/>
<circle cx='167.87' cy='337.3' r='3.15' fill='#e4674b'/>
<circle cx='806.96' cy='706.3' r='3.15' fill='#e4674b'/>
<circle cx='806.96' cy='293.7' r='3.15' fill='#e4674b'/>
<circle cx='193.04' cy='293.7' r='3.15' fill='#e4674b'/>
<circle cx='193.04' cy='706.3' r='3.15' fill='#e4674b'/>
<circle cx='525.17' cy='868.99' r='3.15' fill='#e4674b'/>
<circle cx='525.17' cy='131.01' r='3.15' fill='#e4674b'/>
<circle cx='474.83' cy='131.01' r='3.15' fill='#e4674b'/>
<circle cx='474.83' cy='868.99' r='3.15' fill='#e4674b'/>
<circle cx='101.59' cy='356.94' r='3.14' fill='#9dbfe0'/>
<circle cx='898.41' cy='356.94' r='3.14' fill='#9dbfe0'/>
<circle cx='101.59' cy='643.06' r='3.14' fill='#9dbfe0'/>
<circle cx='898.41' cy='643.06' r='3.14' fill='#9dbfe0'/>
<circle cx='176.9' cy='226.49' r='3.14' fill='#9dbfe0'/>
<circle cx='823.1' cy='773.51' r='3.14' fill='#9dbfe0'/>
<circle cx='176.9' cy='773.51' r='3.14' fill='#9dbfe0'/>
<circle cx='823.1' cy='226.49' r='3.14' fill='#9dbfe0'/>
<circle cx='424.69' cy='916.57' r='3.14' fill='#9dbfe0'/>
<circle cx='575.31' cy='916.57' r='3.14' fill='#9dbfe0'/>
<circle cx='424.69' cy='83.43' r='3.14' fill='#9dbfe0'/>
<circle cx='575.31' cy='83.43' r='3.14' fill='#9dbfe0'/>
<circle cx='35.43' cy='392.18' r='3.09' fill='#f0bb54'/>
<circle cx='35.43' cy='607.82' r='3.09' fill='#4fb0a5'/>
<circle cx='964.57' cy='392.18' r='3.09' fill='#4fb0a5'/>
<circle cx='964.57' cy='607.82' r='3.09' fill='#f0bb54'/>
<circle cx='825.66' cy='848.43' r='3.09' fill='#4fb0a5'/>
<circle cx='825.66' cy='151.57' r='3.09' fill='#f0bb54'/>
<circle cx='174.34' cy='848.43' r='3.09' fill='#f0bb54'/>
<circle cx='174.34' cy='151.57' r='3.09' fill='#4fb0a5'/>
<circle cx='638.91' cy='956.24' r='3.09' fill='#f0bb54'/>
<circle cx='361.09' cy='956.24' r='3.09' fill='#4fb0a5'/>
<circle cx='361.09' cy='43.76' r='3.09' fill='#f0bb54'/>
<circle cx='638.91' cy='43.76' r='3.09' fill='#4fb0a5'/>
<circle cx='26.04' cy='446.37' r='3.02' fill='#4fb0a5'/>
<circle cx='26.04' cy='553.63' r='3.02' fill='#f0bb54'/>
<circle cx='973.96' cy='446.37' r='3.02' fill='#f0bb54'/>
<circle cx='973.96' cy='553.63' r='3.02' fill='#4fb0a5'/>
<circle cx='783.42' cy='883.65' r='3.02' fill='#f0bb54'/>
<circle cx='216.58' cy='116.35' r='3.02' fill='#f0bb54'/>
<circle cx='783.42' cy='116.35' r='3.02' fill='#4fb0a5'/>
<circle cx='216.58' cy='883.65' r='3.02' fill='#4fb0a5'/>
<circle cx='690.53' cy='62.72' r='3.02' fill='#f0bb54'/>
<circle cx='690.53' cy='937.28' r='3.02' fill='#4fb0a5'/>
<circle cx='309.47' cy='937.28' r='3.02' fill='#f0bb54'/>
<circle cx='309.47' cy='62.72' r='3.02' fill='#4fb0a5'/>
<circle cx='766.44' cy='346.17' r='2.89' fill='#9dbfe0'/>
<circle cx='233.56' cy='653.83' r='2.89' fill='#9dbfe0'/>
<circle cx='233.56' cy='346.17' r='2.89' fill='#9dbfe0'/>
<circle cx='766.44' cy='653.83' r='2.89' fill='#9dbfe0'/>
<circle cx='500' cy='192.34' r='2.89' fill='#9dbfe0'/>
<circle cx='500' cy='807.66' r='2.89' fill='#9dbfe0'/>
<circle cx='51.52' cy='399.9' r='2.87' fill='#e4674b'/>
<circle cx='948.48' cy='600.1' r='2.87' fill='#e4674b'/>
<circle cx='948.48' cy='399.9' r='2.87' fill='#e4674b'/>
<circle cx='51.52' cy='600.1' r='2.87' fill='#e4674b'/>
<circle cx='189.08' cy='161.64' r='2.87' fill='#e4674b'/>
<circle cx='810.92' cy='838.36' r='2.87' fill='#e4674b'/>
<circle cx='810.92' cy='161.64' r='2.87' fill='#e4674b'/>
<circle cx='189.08' cy='838.36' r='2.87' fill='#e4674b'/>
<circle cx='637.55' cy='61.55' r='2.87' fill='#e4674b'/>
<circle cx='637.55' cy='938.45' r='2.87' fill='#e4674b'/>
<circle cx='362.45' cy='938.45' r='2.87' fill='#e4674b'/>
<circle cx='362.45' cy='61.55' r='2.87' fill='#e4674b'/>
<circle cx='897.81' cy='660.95' r='2.83' fill='#f0bb54'/>
<circle cx='102.19' cy='339.05' r='2.83' fill='#f0bb54'/>
<circle cx='102.19' cy='660.95' r='2.83' fill='#4fb0a5'/>
<circle cx='897.81' cy='339.05' r='2.83' fill='#4fb0a5'/>
<circle cx='838.29' cy='235.95' r='2.83' fill='#f0bb54'/>
<circle cx='161.71' cy='764.05' r='2.83' fill='#f0bb54'/>
<circle cx='838.29' cy='764.05' r='2.83' fill='#4fb0a5'/>
<circle cx='161.71' cy='235.95' r='2.83' fill='#4fb0a5'/>
<circle cx='559.52' cy='924.99' r='2.83' fill='#f0bb54'/>
<circle cx='559.52' cy='75.01' r='2.83' fill='#4fb0a5'/>
<circle cx='440.48' cy='75.01' r='2.83' fill='#f0bb54'/>
<circle cx='440.48' cy='924.99' r='2.83' fill='#4fb0a5'/>
<circle cx='792.7' cy='660.23' r='2.53' fill='#4fb0a5'/>
<circle cx='207.3' cy='339.77' r='2.53' fill='#4fb0a5'/>
<circle cx='207.3' cy='660.23' r='2.53' fill='#f0bb54'/>
<circle cx='792.7' cy='339.77' r='2.53' fill='#f0bb54'/>
<circle cx='785.11' cy='673.38' r='2.53' fill='#f0bb54'/>
<circle cx='214.89' cy='673.38' r='2.53' fill='#4fb0a5'/>
<circle cx='785.11' cy='326.62' r='2.53' fill='#4fb0a5'/>
<circle cx='214.89' cy='326.62' r='2.53' fill='#f0bb54'/>
<circle cx='492.41' cy='166.4' r='2.53' fill='#4fb0a5'/>
<circle cx='507.59' cy='166.4' r='2.53' fill='#f0bb54'/>
<circle cx='492.41' cy='833.6' r='2.53' fill='#f0bb54'/>
<circle cx='507.59' cy='833.6' r='2.53' fill='#4fb0a5'/>
<circle cx='954.71' cy='645.69' r='2.53' fill='#9dbfe0'/>
<circle cx='45.29' cy='354.31' r='2.53' fill='#9dbfe0'/>
<circle cx='954.71' cy='354.31' r='2.53' fill='#9dbfe0'/>
<circle cx='45.29' cy='645.69' r='2.53' fill='#9dbfe0'/>
<circle cx='853.52' cy='179.05' r='2.53' fill='#9dbfe0'/>
<circle cx='146.48' cy='820.95' r='2.53' fill='#9dbfe0'/>
<circle cx='146.48' cy='179.05' r='2.53' fill='#9dbfe0'/>
<circle cx='853.52' cy='820.95' r='2.53' fill='#9dbfe0'/>
<circle cx='601.19' cy='966.63' r='2.53' fill='#9dbfe0'/>
<circle cx='398.81' cy='966.63' r='2.53' fill='#9dbfe0'/>
<circle cx='398.81' cy='33.37' r='2.53' fill='#9dbfe0'/>
<circle cx='601.19' cy='33.37' r='2.53' fill='#9dbfe0'/>
<circle cx='24.89' cy='548.28' r='2.45' fill='#9dbfe0'/>
<circle cx='24.89' cy='451.72' r='2.45' fill='#9dbfe0'/>
<circle cx='975.11' cy='451.72' r='2.45' fill='#9dbfe0'/>
<circle cx='975.11' cy='548.28' r='2.45' fill='#9dbfe0'/>
<circle cx='220.64' cy='887.32' r='2.45' fill='#9dbfe0'/>
<circle cx='779.36' cy='112.68' r='2.45' fill='#9dbfe0'/>
<circle cx='220.64' cy='112.68' r='2.45' fill='#9dbfe0'/>
<circle cx='779.36' cy='887.32' r='2.45' fill='#9dbfe0'/>
<circle cx='695.74' cy='935.6' r='2.45' fill='#9dbfe0'/>
<circle cx='304.26' cy='935.6' r='2.45' fill='#9dbfe0'/>
<circle cx='695.74' cy='64.4' r='2.45' fill='#9dbfe0'/>
<circle cx='304.26' cy='64.4' r='2.45' fill='#9dbfe0'/>
</svg>
